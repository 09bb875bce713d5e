# Reviews

## 2027-01-09, after build arguments
**Tried,** through a caller that isn't committed. There was no Docker engine, so I read the recipes,
followed their ARGs by Docker's rules, and ran their scripts in dash, and in bash 5.2 named `sh`.
- 1,200 random projects with odd defaults, values and variables, and 1,331 runs of three commands
  compared with a plain script. All were right in both shells.
- 22 argument names, most of which mean something to a shell or a login (bug 1).
- Run images with no shell (bug 2), odd paths, ties, no steps, and each gap below.
- 2,000 steps in a cycle, 120 steps with 200 paths each, and a step with 10,000 outputs. The slowest
  was 1,000 readers listed before their 1,000 suppliers, at under 5 seconds.

### Bugs
**1. An argument or a variable named UID stops the build, and GROUPS gets a wrong value, if the
image's /bin/sh is bash,** as in Fedora, RHEL and Amazon Linux.
- Input: the run image `fedora:41`, built with `--build-arg UID=1234`, and the one step
  `Step { name: "account", changes: :daily, arguments: [("UID", "1000")], commands: [COMMAND] }`,
  where COMMAND is `echo useradd -u "$UID" app`.
- Right answer: it prints `useradd -u 1234 app`, as it does under dash. The name is allowed, and the
  ticket and rule 13 in NOTES.md say that the commands get exactly the value given. Passing a UID is
  a common use of build arguments, and bash can take one: `env UID=1234 bash -c 'echo $UID'` prints
  1234.
- What happened: the project is accepted. Under bash its RUN prints `UID: readonly variable` and
  exits with 1, before any command. So it does with the default, and with UID in `environment`.
- With `arguments: [("GROUPS", "audio")]`, `echo "groups=$GROUPS"` prints `groups=0` and succeeds,
  so **that one is wrong with no warning.**
- Less likely names: under bash, EUID, PPID and SHELLOPTS fail as UID does, and RANDOM, LINENO,
  SECONDS, OPTIND and `_` can get other values. Under dash too, OPTIND=dev stops the build, and so
  does IFS=1000 in a step whose commands are `printf "%s" "$IFS"` and one more.

**2. A project that follows README.md's advice for a run image with no shell can still need one.**
- Input: the run image `gcr.io/distroless/static`, one builder, no marks, and three daily steps:
  1. "site" has commands, sets `needs_build_image`, and writes /app.
  2. "robots" only has `files: [("robots.txt", "/app/www/robots.txt")]`.
  3. "server" has commands, sets `needs_build_image`, and writes /app/bin/server.
- Right answer: a final stage with no RUN, or advice that covers this case. Every step with commands
  sets `needs_build_image`, and "robots" copies in one file, where no later step writes.
- What happened: the project is accepted, and its final stage has `RUN --mount=… ["/bin/sh", …]`
  before the copy of /app/bin/server, which that image can't run.
- The same happens if a step copies in two files, /etc/app.conf and /LICENSE, and a build step then
  edits the first.

### For the owner to decide
README.md or NOTES.md gives each of these, so they aren't counted as bugs. Each is accepted with no
warning, and could hurt. Should any be refused, or done another way?
1. **Build tools can ship.** With the demo's marks, a step that runs `apt-get install
   ca-certificates` and declares that it writes /usr moves to the builder, since /usr/local/go is
   marked. The rest of the builder's /usr, with its compilers, is then copied over the run image's.
2. **A step that reads one of the image's own files can get a later step's version.** "backup" reads
   /etc/nginx/nginx.conf, and "conf", listed after it, replaces that file. "conf" is taken for its
   supplier and runs first, although the listed order works.
3. **A supplier that's listed late can be missed.** A step that reads /src, listed between the
   copies of /src/a and /src/b, builds without /src/b.
4. **A step that makes a key runs twice** if a build step reads the key. The image then has one key,
   and a signature made with the other.
5. **TARGETARCH gets its default,** so a build for another platform that passes it to the compiler
   ships a program for the wrong processor.
6. **A marked path can be in the final image.** With golang:1.23 as both images and /go marked, a
   step that writes /go/pkg is enough for the project to be accepted, and the image's own /go stays.
7. **Stable work can sit behind a step that it doesn't need.** Daily templates, listed before a
   daily package.json, come before the rare `npm install`, so each template edit repeats it.
