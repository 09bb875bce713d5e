# recipe
A Stet package that writes a staged Dockerfile from steps that declare what they read and write. It
puts stable work first so that it stays cached, keeps build tools out of the final image, derives
the copies between the stages, and says which steps a changed file would repeat. It does no input or
output, and doesn't need Docker.

Add it with `stet add PATH/TO/THIS/FOLDER local/recipe`, and then:

```stet
import local/recipe { Launch, Project, Recipe, Step }

fn main() {
  planned = Recipe.of(Project {
    build_image: "gcc:14",
    run_image: "debian:13-slim",
    build_only: ["/src"],
    steps: [
      Step { name: "sources", changes: :daily, files: [("src", "/src")] },
      Step {
        name: "compile",
        changes: :rarely,
        directory: "/src",
        commands: ["cc -O2 -o /usr/local/bin/hello hello.c"],
        reads: ["/src"],
        writes: ["/usr/local/bin/hello"],
      },
      Step { name: "manual", changes: :monthly, files: [("doc", "/usr/share/doc/hello")] },
    ],
    launch: Launch { command: ["hello"], user: "nobody" },
  })

  Console.print(planned.dockerfile())
  Console.print("{planned.repeated_by("src/hello.c").join(", ")}")  // sources, compile
}
```

| Call | What it returns |
|-|-|
| `Recipe.of(project)` | A recipe. Or it fails with a `Problem`, which prints where and why |
| `dockerfile()` | The recipe's text |
| `repeated_by(file)` | The steps that run again if that file in the build context changes |
| `build_steps()`, `final_steps()` | The steps that any builder runs, once each, and those in the final stage, in order |
| `copied_paths()` | What's copied from the builders to the final stage, in order |
| `steps_in(builder)` | The steps that one builder runs, in order. With no name, it's the main builder. It fails for an unknown one |
| `paths_copied_into(builder)` | What's copied into that builder from the others, in order |

[src/declared.stet](src/declared.stet) explains each field. [demo/main.stet](demo/main.stet) is a
larger example, which `stet build demo/main.stet -o tmp/demo` builds. `tmp/demo` prints its recipe,
and `tmp/demo go.mod` says what that file repeats.

## Several builders
The build image is the main builder. Declare another for steps that need other tools. Each has its
own cache, even if two have the same image.

```stet
import local/recipe { Builder, Launch, Project, Recipe, Step }

fn main() {
  planned = Recipe.of(Project {
    build_image: "golang:1.23",
    builders: [Builder { name: "web", image: "node:22", setup: ["npm install -g pnpm"] }],
    run_image: "debian:13-slim",
    build_only: ["/web", "/src", "/go"],
    steps: [
      Step {
        name: "web deps",
        changes: :weekly,
        builder: "web",
        directory: "/web",
        files: [("web/package.json", "package.json")],
        commands: ["pnpm install"],
        writes: ["node_modules"],
      },
      Step { name: "web sources", changes: :daily, files: [("web/src", "/web/src")] },
      Step {
        name: "web build",
        changes: :daily,
        builder: "web",
        directory: "/web",
        commands: ["pnpm build"],
        reads: ["/web"],
        writes: ["dist"],
      },
      Step {
        name: "server deps",
        changes: :weekly,
        directory: "/src",
        files: [("go.mod", "go.mod"), ("go.sum", "go.sum")],
        commands: ["go mod download"],
        writes: ["/go/pkg"],
      },
      Step {
        name: "server build",
        changes: :daily,
        directory: "/src",
        files: [("cmd", "cmd")],
        commands: ["cp -r /web/dist cmd/site", "go build -o /srv/server ./cmd"],
        reads: ["/src", "/go/pkg", "/web/dist"],
        writes: ["/srv/server"],
      },
    ],
    launch: Launch { command: ["/srv/server"], user: "nobody" },
  })

  Console.print(planned.steps_in("web").join(", "))  // web deps, web sources, web build
  Console.print(planned.paths_copied_into().join(", "))  // /web/dist
  Console.print(planned.repeated_by("cmd/main.go").join(", "))  // server build
}
```

- **Setup.** A builder's `setup` commands, or `build_setup` for the main one, run first, as root in
  /. What they make counts as having come with the image, so it leaves only inside a declared
  output. Install compilers there.
- **Where a step runs.** One that names a builder runs there and nowhere else. One that sets
  `needs_build_image`, or has commands and uses a marked path, runs in the main builder alone. Any
  other runs in just those builders where a later step depends on it, or in the main builder rather
  than nowhere. A builder with no steps is left out, along with its setup.
- **Copies between builders.** A path means the same in every builder. If a step uses any part of an
  earlier step's output, and that step didn't run in its builder, the whole output is copied in,
  marked or not, as it stood just after its step. The copy comes just before the first step that
  needs it. A step uses what it reads and writes, its directory, and the account files unless it's
  root's.
- **Limits.** All that this page says about clearing and copying into the final stage holds for a
  copy into a builder, whose image after its setup stands in for the run image. So the output has to
  exist after its step, and a step can't delete what came with another builder.

## Build arguments
To stamp each release's version into a server with one recipe, let the step take an argument. Give
it a name and a default:

```stet
import local/recipe { Launch, Project, Recipe, Step }

fn main() {
  planned = Recipe.of(Project {
    build_image: "golang:1.23",
    run_image: "debian:13-slim",
    build_only: ["/src", "/go"],
    steps: [
      Step {
        name: "deps",
        changes: :weekly,
        directory: "/src",
        files: [("go.mod", "go.mod"), ("go.sum", "go.sum")],
        commands: ["go mod download"],
        writes: ["/go/pkg"],
      },
      Step {
        name: "compile",
        changes: :daily,
        directory: "/src",
        files: [("cmd", "cmd")],
        arguments: [("VERSION", "dev")],
        commands: [`go build -ldflags "-X main.version=$VERSION" -o /srv/server ./cmd`],
        reads: ["/src", "/go/pkg"],
        writes: ["/srv/server"],
      },
    ],
    launch: Launch { command: ["/srv/server"], user: "nobody" },
  })

  Console.print(planned.dockerfile())
}
```

```sh
docker build .                            # The version is dev.
docker build --build-arg VERSION=1.4.2 .  # This repeats "compile", and "deps" stays cached.
```

- **The value.** The step's commands find a variable that holds what was given, even if that's
  empty, or else the step's default. Both are literal. Several steps may take one argument, each
  with its own default. A step with no commands ignores its arguments.
- **Other steps** don't find it, and nor does the container. If the image has a variable of that
  name, such as NODE_VERSION, the argument replaces it only in the steps that take it.
- **The cache.** Another value repeats the steps that take it, and so what follows them, as a
  changed file would. Arguments don't change the order, so count a new value in the step's
  `changes`.
- **Aliases.** Docker's ARG would reach every later step. So the recipe reads each argument into an
  alias, `RECIPE_ARG_` with its name and a hash, which each script unsets before its commands. Don't
  give a value for an alias itself, since that overrides it.
- **Refused names.** A step can't have an argument or a variable with one of these names, since dash
  or bash sets it for itself: `_`, `BASHOPTS`, `BASHPID`, `BASH_ALIASES`, `BASH_ARGC`, `BASH_ARGV`,
  `BASH_CMDS`, `BASH_COMMAND`, `BASH_LINENO`, `BASH_MONOSECONDS`, `BASH_SOURCE`, `BASH_SUBSHELL`,
  `BASH_VERSINFO`, `DIRSTACK`, `EPOCHREALTIME`, `EPOCHSECONDS`, `EUID`, `FUNCNAME`, `HISTCMD`,
  `LINENO`, `OPTIND`, `PIPESTATUS`, `PPID`, `RANDOM`, `SECONDS`, `SHELLOPTS`, `SHLVL` and `SRANDOM`.
  Any other works under both, including UID, GROUPS and IFS. The launch may have any of them.
- **Limits.** Don't pass a secret, since Docker records arguments in an image's history. A name that
  Docker knows keeps that meaning too, so a value for HTTP_PROXY reaches every step. And one that it
  would fill in by itself, such as TARGETARCH, gets your default unless you give a value.

## Listing steps
**List the steps in an order that would work** if they ran one after another. What a step reads is
supplied by the earlier steps that write any part of it, and by later ones only if there are none.
So a supplier that's listed late:
- moves ahead of its reader, if no earlier step writes any part of the path that's read.
- stays behind if one does, and the reader doesn't see its output. A step that reads /src, listed
  between the copies of /src/a and /src/b, sees only the first.
- stays behind too if the reader writes all of that path itself, or copies files to any part of it.
- is refused as a cycle, if it would move ahead but its output overlaps the reader's.

## Where a copied file lands
A destination in `files` names a folder if it ends in `/`, `/.` or `/..`, or if it's the step's own
directory or a folder above that. A file copied there lands inside under its own name, whether or
not the folder exists yet, and a folder has its contents land inside. Any other destination is the
exact path that the source gets.

| In a step whose directory is /app | The image gets | What counts as written |
|-|-|-|
| `("package.json", "./")` | /app/package.json | /app |
| `("conf/a.txt", "/srv/conf/")` | /srv/conf/a.txt | /srv/conf |
| `("public", "/srv/www/")` | public/logo.png as /srv/www/logo.png | /srv/www |
| `("package.json", "package.json")` | /app/package.json | /app/package.json |

The package can't tell whether a source is a file, so **the whole destination counts as written.**
The step keeps its order with all that use that folder, and runs only in the build stage if anything
in it is marked. A build step then ships the rest of the folder too. Spelling out the file's full
path, as in the last row, keeps the output narrow.

End any other folder with `/`, even if it's the launch's directory or another step's. Without it, a
file takes that name, unless Docker finds a folder already there and puts the file inside.

## How it decides
The final image gets what the steps would write if they ran in one image, less the paths in
`build_only`. On this page, "the build stage" stands for all the builders.
- **Order.** A step waits for the steps that supply its inputs, and for earlier ones that write
  overlapping paths. Of the steps that are ready, the one that changes least often goes next.
- **Stages.** A step that reads, writes or works in a marked path runs only in the build stage, and
  so does one that sets `needs_build_image` or names a builder. The rest run in the final stage. If
  the build depends on one of those, such as the step that installs a library, it runs in both.
- **Copies.** What a build step writes is copied, unless it's marked. If a marked path is inside
  it, that's removed first, in a stage of its own, so that it's in no layer of the final image.
- **Clearing.** What the final stage had written there is removed before the copy. If the output is
  a folder, the final stage's folder at that path stays, with its owner and permissions. If it's a
  file, that folder is removed whole, so the file is at exactly the path that you declared. Symbolic
  links on the way to the output make no difference, whether a step made them or the image has them.

## What to watch for
- It believes your declarations. In planning, it doesn't read commands, follow symbolic links or
  look inside an image.
- **Keep to one spelling of each place,** in every step and mark. Where /var/run is a link to /run,
  /var/run/app and /run/app aren't known to overlap. So a step that uses one doesn't wait for a step
  that writes the other, and a copy to one may clear what was written to the other.
- A link inside an output ships as a link. What it leads to outside that output is neither copied
  nor cleared, so a build step that changes /var/run/app should declare that path, and not /var.
- What comes with the run image is your choice: a marked path that it already has, such as /tmp,
  stays in the final image, and nothing checks for that while building.
- Declare narrow outputs. A build step that writes /usr/local ships all of its builder's
  /usr/local that isn't marked. Each output that's shipped has to exist after its step.
- A build step can replace a file that came with the run image, but can't delete it. Do that in a
  step of the final stage.
- A build step's file can't replace a folder that came with the run image, or one in which the final
  stage declared no output at all. It lands inside, or stops the build if it's in a larger copy.
- A folder inside a copy that a step of the final stage only worked in may stay, even if a build
  step deletes it.
- Steps that change equally often keep the order of the list, so list first the files that a slow,
  stable step needs, such as package.json before the templates.
- Paths are literal, with no `*`, `?` or variables. So are the values in `environment`. To extend
  PATH, make `export PATH=/opt/bin:$PATH` the step's first command.
- A command such as `a; b` fails only if its last part does. Begin it with `set -e` to stop at any
  part. That holds for the step's later commands too, since they share a shell.
- Set `needs_build_image` on a step that mustn't run twice, such as one that makes a key. Give a new
  user a fixed uid, since copied files keep their owner's number.
- A folder that only a copy makes may be root's. To give it and all that's in it to a user, **list
  this step last,** with your own folder and user:
  `Step { name: "own", changes: :every_build, directory: "/app", commands: ["chown -R app ."] }`.
  Keep `:every_build`, which puts it after every other step and copy, and doesn't stop it from being
  cached. Keep it as root's, with no reads or writes, or a marked path in the folder could move it
  to the build stage. It needs a shell in the run image.
- Where a copy lands on something that the final stage wrote, the recipe uses `RUN --mount` to tell
  that from the run image's own files, and to see whether the output is a file or a folder. That
  needs BuildKit, which is the default since Docker 23.
- If the run image has no shell, **set `needs_build_image` on every step,** even one that only
  copies files. Naming a builder will also do. The final stage then has no RUN. With several
  builders there's one limit: an output that ships mustn't overlap any path, even a marked one, that
  a step in another builder writes. And since outputs should be narrow, give each copied file its
  full path, as in `("LICENSE", "/LICENSE")`. A build step can't write /, and one that copies into
  `/etc/` ships its builder's whole /etc.

## What's proved
These hold for any project, and go by the paths that its steps declare. They cover the planning, up
to each stage's list of instructions. **Writing that list as a Dockerfile, and what Docker and the
shell then do with it, are only tested.**
- **Paths.** Every spelling of a path is the same path, and /app doesn't contain /apple. A step
  counts as using a path just if it could use a file there: one that it reads or writes, its
  directory, or the account files unless it's root's.
- **Order.** The steps are put in one order, which has each of them once, and every builder and the
  final stage keep it. A step comes after the steps that supply its inputs, as "Listing steps"
  defines them. Steps that write overlapping paths keep their listed order.
- **No step is skipped.** Each runs in the final stage, or in a stage that something is later copied
  from.
- **Builders.** A step runs in just the builders that "Where a step runs" gives. Each builder starts
  from its own image, runs its setup as root in /, and then does only its own steps and the copies
  for them.
- **Stable work.** No step goes next while a more stable one is ready, and a step waits only for the
  reasons in NOTES.md. A project is refused for a cycle only if it really has one, which takes a
  supplier that's listed late.
- **Settings.** A step's commands are given its own user, directory and variables, and never another
  step's. Its files are copied to the destinations that it gave, with its user as their owner. The
  launch comes after every step, with its own user, directory and variables.
- **Arguments.** The plan for a step sets its own arguments, with its own defaults, and no others.
  An argument is refused if the step takes it twice or has a variable of that name, or if its
  default has a line break or a zero byte. No alias is the same as another, or as the name of an
  argument that's in use.
- **Marked paths.** Nothing that the final stage does makes a marked file or folder, though one that
  comes with the run image stays. A marked path inside an output is removed before that's copied. If
  every builder has the run image and no setup, a marked path is refused unless some step writes at
  least part of it.
- **Copies to the final stage.** Each unmarked output of a step that runs only in builders is copied
  to the final stage, alone or inside a larger one, before the next step there that uses it. A copy
  comes from a builder that wrote that path, and that has missed no later write to it by then.
- **Copies between builders.** Before a step runs in a builder, each earlier output that it uses has
  been written there or copied in, alone or inside a newer one. A copy is of a whole output, as it
  stood just after its step. It comes just before the first step that uses it, and never overwrites
  newer work.
- **Clearing.** Before either kind of copy, the paths that are picked for clearing are exactly those
  that the receiving builder or final stage may already have written or copied there.
- **Repeats.** `repeated_by` names a step if a builder that runs it, or the final stage if it runs
  there, has by then copied the changed file in, or taken a copy from repeated work.
- **Crashes.** No index is out of range. Nine other checks, which only a bug here could fail, are
  made at run time and panic if they fail.

## What's only tested
- Writing the instructions as text: quoting, the names of stages and builders, and the script that
  sets a step's variables and runs its commands until one fails.
- That a step's commands find an argument's given value or else its default, that no other step
  finds it, what another value repeats, and that arguments change none of the other answers.
- That each name of an argument or a variable is refused, or gets its value under dash and bash.
  Every name that's found in those two programs is tried.
- That clearing a path leaves the run image's own files and the folder that's copied into, removes
  the rest, makes way for a file, and stops the build if a removal fails, whatever links are on the
  way.
- That the advice on owners, and on a run image with no shell, gives what it promises.
- That a sound project is accepted, and whether two names are for the same image.
- The refusals that aren't named above, such as of a bad name, or a variable that's set twice.
- That steps which change equally often keep the order of the list, and that no step is kept out of
  the final stage without need.
- That `repeated_by` names no other steps, and takes a changed .dockerignore for a change to every
  file.
- The lists that `build_steps`, `final_steps`, `copied_paths`, `steps_in` and `paths_copied_into`
  return.
- What Docker does with a recipe: where a copied file lands, that each copy's source exists, and
  what misses the cache. So too that the final image, and the files that each step finds, are what
  running the steps in one image would give.

Thousands of random recipes are built by a small imitation of Docker, and compared with running the
steps as listed: the files and their owners, the folders and the owners that the final stage gave
them, what each command saw, and what missed the cache. Their paths are spelled in many ways, some
run images have files of their own, and some projects have late suppliers or cycles, which a
separate model of the listing rules decides. Some have up to four builders, and that model also
decides where each step runs and what's copied for it. Some take arguments, with odd defaults and
values. Permissions and links aren't imitated. The scripts that run commands and clear paths are
tried in a real /bin/sh, with `cp` in place of COPY and the mounts, and `env` in place of ARG. Some
hundreds of recipes with real links are followed in that way under dash and bash, and compared with
running the steps as listed.
**No recipe has been built by a real Docker engine,** so Dockerfile quoting, arguments, mounting,
copying and caching follow Docker's rules as they were understood here.

Planning 500 steps takes a few hundredths of a second. At worst the time grows with the cube of
their number, and 2,000 take about three seconds. Spreading them over builders adds little, unless
that makes the recipe itself much longer.
