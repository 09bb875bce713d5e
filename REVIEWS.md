# Reviews

## 2027-01-09, after build arguments
**Tried,** through a caller that isn't committed. There was no Docker engine, so I read the recipes,
followed their ARGs by Docker's rules, and ran their scripts in dash, and in bash 5.2 named `sh`.
- 1,200 random projects with odd defaults, values and variables, and 1,331 runs of three commands
  compared with a plain script. All were right in both shells.
- 22 argument names, most of which mean something to a shell or a login (bug 1).
- Run images with no shell (bug 2), odd paths, ties, no steps, and each gap below.
- 2,000 steps in a cycle, 120 steps with 200 paths each, and a step with 10,000 outputs. The slowest
  was 1,000 readers listed before their 1,000 suppliers, at under 5 seconds.

### Bugs
**1. An argument or a variable named UID stops the build, and GROUPS gets a wrong value, if the
image's /bin/sh is bash,** as in Fedora, RHEL and Amazon Linux.
- Input: the run image `fedora:41`, built with `--build-arg UID=1234`, and the one step
  `Step { name: "account", changes: :daily, arguments: [("UID", "1000")], commands: [COMMAND] }`,
  where COMMAND is `echo useradd -u "$UID" app`.
- Right answer: it prints `useradd -u 1234 app`, as it does under dash. The name is allowed, and the
  ticket and rule 13 in NOTES.md say that the commands get exactly the value given. Passing a UID is
  a common use of build arguments, and bash can take one: `env UID=1234 bash -c 'echo $UID'` prints
  1234.
- What happened: the project is accepted. Under bash its RUN prints `UID: readonly variable` and
  exits with 1, before any command. So it does with the default, and with UID in `environment`.
- With `arguments: [("GROUPS", "audio")]`, `echo "groups=$GROUPS"` prints `groups=0` and succeeds,
  so **that one is wrong with no warning.**
- Less likely names: under bash, EUID, PPID and SHELLOPTS fail as UID does, and RANDOM, LINENO,
  SECONDS, OPTIND and `_` can get other values. Under dash too, OPTIND=dev stops the build, and so
  does IFS=1000 in a step whose commands are `printf "%s" "$IFS"` and one more.

**2. A project that follows README.md's advice for a run image with no shell can still need one.**
- Input: the run image `gcr.io/distroless/static`, one builder, no marks, and three daily steps:
  1. "site" has commands, sets `needs_build_image`, and writes /app.
  2. "robots" only has `files: [("robots.txt", "/app/www/robots.txt")]`.
  3. "server" has commands, sets `needs_build_image`, and writes /app/bin/server.
- Right answer: a final stage with no RUN, or advice that covers this case. Every step with commands
  sets `needs_build_image`, and "robots" copies in one file, where no later step writes.
- What happened: the project is accepted, and its final stage has `RUN --mount=… ["/bin/sh", …]`
  before the copy of /app/bin/server, which that image can't run.
- The same happens if a step copies in two files, /etc/app.conf and /LICENSE, and a build step then
  edits the first.

### For the owner to decide
README.md or NOTES.md gives each of these, so they aren't counted as bugs. Each is accepted with no
warning, and could hurt. Should any be refused, or done another way?
1. **Build tools can ship.** With the demo's marks, a step that runs `apt-get install
   ca-certificates` and declares that it writes /usr moves to the builder, since /usr/local/go is
   marked. The rest of the builder's /usr, with its compilers, is then copied over the run image's.
2. **A step that reads one of the image's own files can get a later step's version.** "backup" reads
   /etc/nginx/nginx.conf, and "conf", listed after it, replaces that file. "conf" is taken for its
   supplier and runs first, although the listed order works.
3. **A supplier that's listed late can be missed.** A step that reads /src, listed between the
   copies of /src/a and /src/b, builds without /src/b.
4. **A step that makes a key runs twice** if a build step reads the key. The image then has one key,
   and a signature made with the other.
5. **TARGETARCH gets its default,** so a build for another platform that passes it to the compiler
   ships a program for the wrong processor.
6. **A marked path can be in the final image.** With golang:1.23 as both images and /go marked, a
   step that writes /go/pkg is enough for the project to be accepted, and the image's own /go stays.
7. **Stable work can sit behind a step that it doesn't need.** Daily templates, listed before a
   daily package.json, come before the rare `npm install`, so each template edit repeats it.

## 2027-01-09, a second look: links, owners and README.md's advice
The program hasn't changed, so the two bugs above are still open.

**Tried,** through a package that imports this one and isn't committed. There was no Docker engine,
so the recipes were followed with a stand-in for COPY and the mounts, and a real shell for clearing.
- 8,451 random projects of up to 15 steps and four builders, where any step may delete a path, leave
  a link, or swap a file and a folder. Each gave what the listed order gives, through 18,522 runs of
  the clearing script in dash or bash. None of those had a link on the way to a declared path.
- Links on the way to an output (bugs 1 and 2), and outputs that are links.
- README.md's three examples, its advice on owners (bug 3) and on deleting, and users other than root.
- 40 steps with 500 files each, and 20,000 calls of `repeated_by`, which took two seconds in all.

### Bugs
**1. The run image's own files are deleted, with no warning, if a step makes a link that's on the way
to a build step's output.**
- Input: the run image `python:3.13-slim`, which has python3 and pip in /usr/local/bin, no marks, and
  two daily steps:
  1. "prefix" runs `ln -s /usr/local /opt/app`, and writes /opt/app.
  2. "tool" sets `needs_build_image`, runs `touch /opt/app/bin/tool`, and writes /opt/app/bin.
- Right answer: /usr/local/bin has python3, pip and tool, as it does if the steps run in one image.
  Rule 5 in NOTES.md says that a copy never deletes a file that came with the run image. README.md
  says that links aren't followed, which doesn't warn of this: it's the recipe's own RUN that follows
  one and deletes them, and the COPY alone would be right.
- What happened: every instruction succeeds, and /usr/local/bin has only tool. It's the same with the
  relative link `../usr/local`, and if "tool" also declares /usr/local/bin/tool. All three files are
  there if the link comes with both images, and no step makes it.

**2. A file that a build step deleted still ships, with no warning, if it's below one of the run
image's absolute links.** Debian has some, such as /var/run, which leads to /run, and
/usr/lib/ssl/private.
- Input: the run image `debian:13-slim`, no marks, and two daily steps that both write /var/run/app:
  1. "seed" runs `mkdir /var/run/app` and `touch /var/run/app/old`.
  2. "build" sets `needs_build_image`, and runs `mv /var/run/app/old /var/run/app/new`.
- Right answer: the folder has only new. NOTES.md says that what the final stage had written is
  removed before a copy, so that deleted files stay deleted. Both steps spell the path the same way,
  so the package needn't follow a link to see that they overlap.
- What happened: the final image has both old and new. It's right if the link is `../run`.
- If "build" replaces the folder with a file, that lands at /var/run/app/app, beside old. Rule 10 says
  that it's at /var/run/app, and neither of its exceptions applies.

**3. README.md's step for giving a folder an owner can run before that user exists.**
- Input: demo/main.stet's project, with "account" changing monthly, and this step listed last, as
  "What to watch for" advises:
  `Step { name: "own", changes: :rarely, directory: "/app", commands: ["chown app ."] }`.
- Right answer: a recipe that builds, as the listed order does, or advice that covers this case.
  README.md says to declare no reads or writes, and that the directory keeps the step after the copy.
- What happened: "own" is the first step of the final stage, before `useradd`, and `chown` fails for
  an invalid user. Adding `reads: ["/etc/passwd"]`, against the advice, puts it after "account".
- Even then, and with the demo's own frequencies, it's before the copies of /app/templates and
  /app/server that would have made /app. So `chown -R` there would miss them, with no warning.

### For the owner to decide
These follow from README.md or NOTES.md, so they aren't counted as bugs. Each could hurt, and all but
the last are accepted with no warning.
1. **An output that's a link ships as what it leads to.** A link at /usr/local/bin/tool, such as `npm
   install -g` makes, becomes a plain file, away from the files that it loads. And if /srv/www links
   to /src/site, those files ship as /srv/www, although /src is marked.
2. **A copied file can bring the builder's whole /etc.** With /src marked, one step with
   `files: [("cmd", "/src/cmd"), ("app.yml", "/etc/")]` gives `COPY --from=build /etc /etc`, which
   replaces the run image's accounts and settings.
3. **No step can be kept out of a builder.** Deleting nginx's 50x.html in the final stage, as README.md
   advises, also runs in node:22 if a build step then writes that folder, and `rm` finds no such file.
   An `apk add` that writes /etc runs there too, just because a later step there isn't root's.
4. **One builder's accounts replace another's.** If `useradd` sets `needs_build_image`, as advised for
   a run image with no shell, golang's /etc/passwd is copied into a node:22 builder just before
   `USER node`, and over the run image's too.
5. **A folder can lose its owner before a step needs it.** The user node copies in /app, runs `npm ci`
   there, and then builds with `needs_build_image`, writing /app. The final stage gets /app by a
   `COPY --from`, which may make it root's, and then runs `npm ci` in it as node. README.md warns only
   about the container writing there, and doesn't say that the folder's permissions are lost too.
6. **The launch can lack what it needs.** `["node", "/src/index.js"]` is accepted with /src marked. And
   a launch that keeps the image's own command still gets `WORKDIR /`, in place of the image's.
7. **A list that works can be refused as a cycle.** "compile" reads the image's /usr/local/lib and
   writes /src/out. "install" reads /src/out and writes /usr/local/lib/libx.so.
