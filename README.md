# recipe
This is a Stet package that writes Dockerfiles for Linux images. You list the steps of a build, and
say what each one reads and writes and how often it changes. The package puts the stable steps first
so that they stay cached, keeps your build tools out of the final image, and works out what to copy
between the stages. It can also tell you which steps a changed file would repeat. It does no input
or output, and it doesn't need Docker.

Start with [Getting a Dockerfile](#getting-a-dockerfile) and [The basic rules](#the-basic-rules).
Larger projects may need [several builders](#several-builders) or
[build arguments](#build-arguments). Before you rely on a recipe, read
[What to watch for](#what-to-watch-for), [What's proved](#whats-proved) and
[What's only tested](#whats-only-tested). **No recipe has yet been built by a real Docker engine.**

## Getting a Dockerfile
Make a program, and add this package to it:

```sh
stet new hello tool empty
cd hello
stet add PATH/TO/THIS/FOLDER local/recipe
```

Replace its src/main.stet with this, which describes how to build a small C program:

```stet
import local/recipe { Launch, Project, Recipe, Step }

fn main() {
  planned = Recipe.of(Project {
    build_image: "gcc:14",
    run_image: "debian:13-slim",
    build_only: ["/src"],
    steps: [
      Step { name: "sources", changes: :daily, files: [("src", "/src")] },
      Step {
        name: "compile",
        changes: :rarely,
        directory: "/src",
        commands: ["cc -O2 -o /usr/local/bin/hello hello.c"],
        reads: ["/src"],
        writes: ["/usr/local/bin/hello"],
      },
      Step { name: "manual", changes: :monthly, files: [("doc", "/usr/share/doc/hello")] },
    ],
    launch: Launch { command: ["hello"], user: "nobody" },
  })

  Console.print(planned.dockerfile().trim_end())
}
```

Then `stet run > Dockerfile` writes this:

```dockerfile
FROM gcc:14 AS build

# sources
COPY src /src

# compile
USER root
WORKDIR /src
RUN ["/bin/sh", "-c", "cc -O2 -o /usr/local/bin/hello hello.c"]

FROM debian:13-slim AS final

# manual
COPY doc /usr/share/doc/hello

# Built by compile
COPY --from=build /usr/local/bin/hello /usr/local/bin/hello

# How a container starts
USER nobody
WORKDIR /
ENTRYPOINT ["hello"]
```

The sources and the compiler stay behind, since /src is in `build_only`. The manual is copied in
before the program, since it changes less often than the sources do.

A recipe can answer other questions too. Here, `planned.repeated_by("src/hello.c")` returns
"sources" and "compile".

| Call | What it returns |
|-|-|
| `Recipe.of(project)` | A recipe. Or it fails with a `Problem`, which prints where and why |
| `dockerfile()` | The recipe's text |
| `repeated_by(file)` | The steps that run again if that file in the build context changes |
| `build_steps()`, `final_steps()` | The steps that any builder runs, once each, and those in the final stage, in order |
| `copied_paths()` | What's copied from the builders to the final stage, in order |
| `steps_in(builder)` | The steps that one builder runs, in order. With no name, it's the main builder. It fails for an unknown one |
| `paths_copied_into(builder)` | What's copied into that builder from the others, in order |

[src/declared.stet](src/declared.stet) explains each field of a project.
[demo/main.stet](demo/main.stet) is a larger example, which `stet build demo/main.stet -o tmp/demo`
builds. `tmp/demo` prints its recipe, and `tmp/demo go.mod` says what that file repeats.

## The basic rules
The final image gets what the steps would write if they all ran in one image, less the paths in
`build_only`. This page gives the main rules, and [NOTES.md](NOTES.md) has the finer ones.

- A **step** copies its `files` in from the build context, and then runs its `commands`, with its
  own user, directory and variables. Its **outputs** are the paths in `writes` and the destinations
  of its files. A path covers everything below it.
- A step **uses** what it reads and writes, and its directory. Unless it's root's, it also uses the
  account files, which are /etc/passwd and /etc/group.
- A path is **marked** if it's in `build_only`, or is below one that is. Mark your sources, your
  caches and the build image's tools.
- A **builder** is where the build's tools are. Most projects have only the main one, which starts
  from `build_image`.
- The **final stage** starts from `run_image`, and becomes the image that you ship. The **launch**
  says how a container starts from it.

### The order of the steps
**List the steps in an order that would work** if they ran one after another. A step waits for the
steps that supply its inputs. Apart from that, two steps keep their listed order if either writes
something that the other uses. Of the steps that are ready, the one that changes least often goes
next, and those that change equally often keep the order of the list.

What a step reads is supplied by the earlier steps that write any part of it, and by later ones only
if there are none. So a supplier that's listed late moves ahead of its reader, with three
exceptions:
- It stays behind if an earlier step writes any part of the path that's read.
- It stays behind if the reader writes all of that path itself, or copies files to any part of it.
- The two are refused as a cycle if it would move ahead, but its output overlaps the reader's.

### Where a step runs
A step that uses a marked path runs only in a builder, and so does one that sets `needs_build_image`
or names a builder. These are the **build steps**, and the rest run in the final stage. If a build
step depends on one of the rest, such as the step that installs a library, that one runs in both.

### What's copied to the final stage
Each output of a build step is copied to the final stage, unless it's marked. If a marked path is
inside the output, that's removed first, in a stage of its own, so that it's in no layer of the
final image.

Before a copy, the recipe **clears** what the final stage had written there, so that what the build
deleted stays deleted. If the output is a folder, the final stage's folder at that path stays, with
its owner and permissions. If it's a file, that folder is removed whole, so the file is at exactly
the path that you declared. Symbolic links on the way to the output make no difference, whether a
step made them or the image has them.

### Where a copied file lands
A destination in `files` names a folder if it ends in `/`, `/.` or `/..`, or if it's the step's own
directory or a folder above that. A file copied there lands inside under its own name, whether or
not the folder exists yet, and a folder has its contents land inside. Any other destination is the
exact path that the source gets.

| In a step whose directory is /app | The image gets | What counts as written |
|-|-|-|
| `("package.json", "./")` | /app/package.json | /app |
| `("conf/a.txt", "/srv/conf/")` | /srv/conf/a.txt | /srv/conf |
| `("public", "/srv/www/")` | public/logo.png as /srv/www/logo.png | /srv/www |
| `("package.json", "package.json")` | /app/package.json | /app/package.json |

The package can't tell whether a source is a file, so **the whole destination counts as written.**
The step keeps its order with all that use that folder, and runs only in a builder if anything in it
is marked. A build step then ships the rest of the folder too. Spelling out the file's full path, as
in the last row, keeps the output narrow.

End any other folder with `/`, even if it's the launch's directory or another step's. Without it, a
file takes that name, unless Docker finds a folder already there and puts the file inside.

## Several builders
Declare another builder for steps that need other tools. Each has its own cache, even if two have
the same image.

```stet
import local/recipe { Builder, Launch, Project, Recipe, Step }

fn main() {
  planned = Recipe.of(Project {
    build_image: "golang:1.23",
    builders: [Builder { name: "web", image: "node:22", setup: ["npm install -g pnpm"] }],
    run_image: "debian:13-slim",
    build_only: ["/web", "/src", "/go"],
    steps: [
      Step {
        name: "web deps",
        changes: :weekly,
        builder: "web",
        directory: "/web",
        files: [("web/package.json", "package.json")],
        commands: ["pnpm install"],
        writes: ["node_modules"],
      },
      Step { name: "web sources", changes: :daily, files: [("web/src", "/web/src")] },
      Step {
        name: "web build",
        changes: :daily,
        builder: "web",
        directory: "/web",
        commands: ["pnpm build"],
        reads: ["/web"],
        writes: ["dist"],
      },
      Step {
        name: "server deps",
        changes: :weekly,
        directory: "/src",
        files: [("go.mod", "go.mod"), ("go.sum", "go.sum")],
        commands: ["go mod download"],
        writes: ["/go/pkg"],
      },
      Step {
        name: "server build",
        changes: :daily,
        directory: "/src",
        files: [("cmd", "cmd")],
        commands: ["cp -r /web/dist cmd/site", "go build -o /srv/server ./cmd"],
        reads: ["/src", "/go/pkg", "/web/dist"],
        writes: ["/srv/server"],
      },
    ],
    launch: Launch { command: ["/srv/server"], user: "nobody" },
  })

  Console.print(planned.steps_in("web").join(", "))  // web deps, web sources, web build
  Console.print(planned.paths_copied_into().join(", "))  // /web/dist
  Console.print(planned.repeated_by("cmd/main.go").join(", "))  // server build
}
```

- **Setup.** A builder's `setup` commands, or `build_setup` for the main one, run first, as root in
  /. What they make counts as having come with the image, so it leaves only inside a declared
  output. Install compilers there.
- **Which builder runs a step.** One that names a builder runs there and nowhere else. One that sets
  `needs_build_image`, or has commands and uses a marked path, runs in the main builder alone. Any
  other runs in just those builders where a later step depends on it, or in the main builder rather
  than nowhere. A builder with no steps is left out, along with its setup.
- **Copies between builders.** A path means the same in every builder. If a step uses any part of an
  earlier step's output, and that step didn't run in its builder, the whole output is copied in,
  marked or not, as it stood just after its step. The copy comes just before the first step that
  needs it.
- **Clearing.** All that this page and NOTES.md say about clearing and copying into the final stage
  holds for a copy into a builder, whose image after its setup stands in for the run image. So the
  output has to exist after its step, and a step can't delete what came with another builder.

## Build arguments
To stamp each release's version into a server with one recipe, let the step take an argument. Give
it a name and a default:

```stet
import local/recipe { Launch, Project, Recipe, Step }

fn main() {
  planned = Recipe.of(Project {
    build_image: "golang:1.23",
    run_image: "debian:13-slim",
    build_only: ["/src", "/go"],
    steps: [
      Step {
        name: "deps",
        changes: :weekly,
        directory: "/src",
        files: [("go.mod", "go.mod"), ("go.sum", "go.sum")],
        commands: ["go mod download"],
        writes: ["/go/pkg"],
      },
      Step {
        name: "compile",
        changes: :daily,
        directory: "/src",
        files: [("cmd", "cmd")],
        arguments: [("VERSION", "dev")],
        commands: [`go build -ldflags "-X main.version=$VERSION" -o /srv/server ./cmd`],
        reads: ["/src", "/go/pkg"],
        writes: ["/srv/server"],
      },
    ],
    launch: Launch { command: ["/srv/server"], user: "nobody" },
  })

  Console.print(planned.dockerfile())
}
```

```sh
docker build .                            # The version is dev.
docker build --build-arg VERSION=1.4.2 .  # This repeats "compile", and "deps" stays cached.
```

- **The value.** The step's commands find a variable that holds what was given, even if that's
  empty, or else the step's default. Both are literal. Several steps may take one argument, each
  with its own default. A step with no commands ignores its arguments.
- **Other steps** don't find it, and nor does the container. If the image has a variable of that
  name, such as NODE_VERSION, the argument replaces it only in the steps that take it.
- **The cache.** Another value repeats the steps that take it, and so what follows them, as a
  changed file would. Arguments don't change the order, so count a new value in the step's
  `changes`.
- **Aliases.** Docker's ARG would reach every later step. So the recipe reads each argument into an
  alias, `RECIPE_ARG_` with its name and a hash, which each script unsets before its commands. Don't
  give a value for an alias itself, since that overrides it.
- **Refused names.** A step can't have an argument or a variable with one of these names, since dash
  or bash sets it for itself: `_`, `BASHOPTS`, `BASHPID`, `BASH_ALIASES`, `BASH_ARGC`, `BASH_ARGV`,
  `BASH_CMDS`, `BASH_COMMAND`, `BASH_LINENO`, `BASH_MONOSECONDS`, `BASH_SOURCE`, `BASH_SUBSHELL`,
  `BASH_VERSINFO`, `DIRSTACK`, `EPOCHREALTIME`, `EPOCHSECONDS`, `EUID`, `FUNCNAME`, `HISTCMD`,
  `LINENO`, `OPTIND`, `PIPESTATUS`, `PPID`, `RANDOM`, `SECONDS`, `SHELLOPTS`, `SHLVL` and `SRANDOM`.
  Any other works under both, including UID, GROUPS and IFS. The launch may have any of them.
- **The image's history.** Docker records arguments there, so don't pass a secret.
- **Names that Docker knows.** These keep their meaning, so a value for HTTP_PROXY reaches every
  step. But one that Docker would fill in by itself, such as TARGETARCH, gets your default unless
  you give a value. A build for another platform could then ship a program for the wrong processor.

## What to watch for
The package believes your declarations. In planning, it doesn't read commands, follow symbolic links
or look inside an image. So it gives no warning about most of what follows.

### Writing steps
- Paths are literal, with no `*`, `?` or variables. So are the values in `environment`. To extend
  PATH, make `export PATH=/opt/bin:$PATH` the step's first command.
- A command such as `a; b` fails only if its last part does. Begin it with `set -e` to stop at any
  part. That holds for the step's later commands too, since they share a shell.
- Each output that's shipped has to exist after its step.

### Steps that run in an order you didn't expect
- A step that reads one of the image's own files may get a later step's version. If "backup" reads
  /etc/app.conf, and only a later step writes that file, the later one is taken for its supplier and
  runs first.
- For the same reason, a list that would work can be refused as a cycle. That happens if "compile"
  reads the image's /usr/local/lib, and a later step installs what it built there.
- A supplier that's listed late can be missed. A step that reads /src, listed between the copies of
  /src/a and /src/b, sees only the first.
- Stable work can sit behind a step that it doesn't need, since steps that change equally often keep
  the order of the list. So list first the files that a slow, stable step needs, such as
  package.json before the templates.

### Steps that run in more than one place
- A step of the final stage can't be kept out of a builder that depends on it. If it deletes one of
  the run image's files, and a build step then writes that folder, it also runs in that builder,
  which may have no such file. One that writes /etc runs in any builder where a later step isn't
  root's.
- A step that makes a key would then make a different one in each place. Set `needs_build_image` on
  a step that mustn't run twice.

### What ends up in the final image
- Declare narrow outputs, or build tools can ship. A build step that writes /usr ships all of its
  builder's /usr that isn't marked, compilers included. Any step that writes /usr is a build step if
  a path such as /usr/local/go is marked.
- A copied file can bring a whole folder with it. A build step that copies a file into `/etc/` ships
  its builder's whole /etc, over the run image's. Give the file its full path instead.
- A marked path that comes with the run image, such as /tmp, stays in the final image, and nothing
  checks for that while building. That includes the build's tools, if both images are the same.
- A build step can replace a file that came with the run image, but can't delete it. Do that in a
  step of the final stage.
- A build step's file can't replace a folder that came with the run image, or one in which the final
  stage declared no output at all. It lands inside, or stops the build if it's in a larger copy.
- A folder inside a copy that a step of the final stage only worked in may stay, even if a build
  step deletes it.

### Symbolic links
- **Keep to one spelling of each place,** in every step and mark. Where /var/run is a link to /run,
  /var/run/app and /run/app aren't known to overlap. So a step that uses one doesn't wait for a step
  that writes the other, and a copy to one may clear what was written to the other.
- An output that's itself a link ships as what it leads to, even if that's marked. If /srv/www is a
  link to /src/site, those files ship as /srv/www. A link to a program becomes a plain file, away
  from any files that it loads.
- A link inside an output ships as a link. What it leads to outside that output is neither copied
  nor cleared, so a build step that changes /var/run/app should declare that path, and not /var.

### Users, owners and permissions
- Give a new user a fixed uid, since copied files keep their owner's number.
- One builder's account files can replace another's, and the run image's. If a build step writes
  /etc/passwd, that whole file is copied to the final stage, and into any other builder where a
  later step isn't root's. The accounts that came with those images are then lost.
- A folder that only a copy makes may be root's, and may lose its permissions as well as its owner.
  That can happen before a later step needs them, so a step that isn't root's may be unable to write
  there.
- To give such a folder and all that's in it to the container's user, **list this step last,** with
  your own folder and user:
  `Step { name: "own", changes: :every_build, directory: "/app", commands: ["chown -R app ."] }`.
  Keep `:every_build`, which puts it after every other step and copy, and doesn't stop it from being
  cached. Keep it as root's, with no reads or writes, or a marked path in the folder could move it
  to a builder. It needs a shell in the run image.

### The launch
- A launch is refused if its directory or its program's path is marked, but its arguments aren't
  checked against the marks. So `["node", "/src/index.js"]` is accepted with /src marked, although
  the image won't have that file.
- The launch's directory replaces the run image's, even if it has no command and so keeps the
  image's own. It's / unless you give another.

### What Docker and the run image need
- Clearing uses `RUN --mount`, to tell what the final stage wrote from the run image's own files,
  and to see whether the output is a file or a folder. That needs BuildKit, which is the default
  since Docker 23.
- If the run image has no shell, **set `needs_build_image` on every step,** even one that only
  copies files. Naming a builder will also do. The final stage then has no RUN. With several
  builders there's one limit: an output that ships mustn't overlap any path, even a marked one, that
  a step in another builder writes. A build step can't write /, so give each copied file its full
  path, as in `("LICENSE", "/LICENSE")`.

### Large projects
Planning 500 steps takes a few hundredths of a second. At worst the time grows with the cube of
their number, and 2,000 take about three seconds. Spreading them over builders adds little, unless
that makes the recipe itself much longer.

## What's proved
Stet's prover checks the statements below for every project, going by the paths that its steps
declare. They cover the planning, up to each stage's list of instructions. **Writing that list as a
Dockerfile, and what Docker and the shell then do with it, are only tested.**
- **Paths.** Every spelling of a path is the same path, and /app doesn't contain /apple. A step
  counts as using a path just if it could use a file there: one that it reads or writes, its
  directory, or the account files unless it's root's.
- **Order.** The steps are put in one order, which has each of them once, and every builder and the
  final stage keep it. A step comes after the steps that supply its inputs. Steps that write
  overlapping paths keep their listed order.
- **No step is skipped.** Each runs in the final stage, or in a stage that something is later copied
  from.
- **Builders.** A step runs in just the builders that "Which builder runs a step" gives. Each
  builder starts from its own image, runs its setup as root in /, and then does only its own steps
  and the copies for them.
- **Stable work.** No step goes next while a more stable one is ready, and a step waits only for the
  reasons in "The order of the steps". A project is refused for a cycle only if it really has one,
  which takes a supplier that's listed late.
- **Settings.** A step's commands are given its own user, directory and variables, and never another
  step's. Its files are copied to the destinations that it gave, with its user as their owner. The
  launch comes after every step, with its own user, directory and variables.
- **Arguments.** The plan for a step sets its own arguments, with its own defaults, and no others.
  An argument is refused if the step takes it twice or has a variable of that name, or if its
  default has a line break or a zero byte. No alias is the same as another, or as the name of an
  argument that's in use.
- **Marked paths.** Nothing that the final stage does makes a marked file or folder, though one that
  comes with the run image stays. A marked path inside an output is removed before that's copied. If
  every builder has the run image and no setup, a marked path is refused unless some step writes at
  least part of it.
- **Copies to the final stage.** Each unmarked output of a step that runs only in builders is copied
  to the final stage, alone or inside a larger one, before the next step there that uses it. A copy
  comes from a builder that wrote that path, and that has missed no later write to it by then.
- **Copies between builders.** Before a step runs in a builder, each earlier output that it uses has
  been written there or copied in, alone or inside a newer one. A copy is of a whole output, as it
  stood just after its step. It comes just before the first step that uses it, and never overwrites
  newer work.
- **Clearing.** Before either kind of copy, the paths that are picked for clearing are exactly those
  that the receiving builder or final stage may already have written or copied there.
- **Repeats.** `repeated_by` names a step if a builder that runs it, or the final stage if it runs
  there, has by then copied the changed file in, or taken a copy from repeated work.
- **Crashes.** No index is out of range. Nine other checks, which only a bug here could fail, are
  made at run time and panic if they fail.

## What's only tested
- **The text.** Tests cover the quoting, the names of stages and builders, and the script that sets
  a step's variables and runs its commands until one fails.
- **Arguments.** A step's commands find the given value or else the default, and no other step finds
  it. Another value repeats what this page says, and arguments change none of the other answers.
- **Names.** Each name of an argument or a variable is refused, or gets its value under dash and
  bash. Every name that's found in those two programs is tried.
- **Clearing.** It leaves the run image's own files and the folder that's copied into, removes the
  rest, makes way for a file, and stops the build if a removal fails, whatever links are on the way.
- **Refusals.** A sound project is accepted. The refusals that aren't named above are only tested,
  such as of a bad name or a variable that's set twice. So is whether two names are for one image.
- **Ties and stages.** Steps that change equally often keep the order of the list, and no step is
  kept out of the final stage without need.
- **Answers.** `repeated_by` names no other steps, and takes a changed .dockerignore for a change to
  every file. The lists that `build_steps`, `final_steps`, `copied_paths`, `steps_in` and
  `paths_copied_into` return are only tested too.
- **What Docker does.** Tests cover where a copied file lands, that each copy's source exists, and
  what misses the cache. They check that the final image, and the files that each step finds, are
  what running the steps in one image would give.
- **This page.** Its examples run as shown. Its advice on owners, and on a run image with no shell,
  gives what it promises.

Thousands of random recipes are built by a small imitation of Docker, and compared with running the
steps as listed. That compares the files and their owners, the folders and the owners that the final
stage gave them, what each command saw, and what missed the cache. Their paths are spelled in many
ways, some run images have files of their own, and some projects have late suppliers or cycles,
which a separate model of the listing rules decides. Some have up to four builders, and that model
also decides where each step runs and what's copied for it. Some take arguments, with odd defaults
and values.

Permissions and links aren't imitated. Instead, the scripts that run commands and clear paths are
tried in a real /bin/sh, with `cp` in place of COPY and the mounts, and `env` in place of ARG. Some
hundreds of recipes with real links are followed in that way under dash and bash, and compared with
running the steps as listed.

**No recipe has been built by a real Docker engine,** so Dockerfile quoting, arguments, mounting,
copying and caching follow Docker's rules as they were understood here.

## Working on this package
[recipe.stet](recipe.stet) has all that a caller can use. It has [src/plan.stet](src/plan.stet)
check a project and make its decisions, [src/layout.stet](src/layout.stet) divide the work among
stages, and [src/instructions.stet](src/instructions.stet) write the text. Any change to that text
discards users' caches.

`stet prove` checks the claims. There are three kinds of test:

| Where | What they test | What runs them | Their helpers |
|-|-|-|-|
| A .tests file beside a module | That module | `stet test` | src/examples.tests declares steps and projects |
| tests/ | Whole recipes, in the imitation of Docker, with no real files or programs | `stet test` | toy_docker is the imitation, toy_builds sets it up, random_projects makes projects, and model and listing say what they should give |
| test/ | What needs real shells, files or links, and the largest projects. Each file is a program | `stet test --scripts`, which needs dash and bash | They're in test/support |

The spec functions, the imitation of Docker and the two models repeat the package's rules on
purpose. Keep them apart from the code that they check, or one slip would change both.
