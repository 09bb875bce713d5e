// What a caller declares. Nothing here has been checked yet.

// Everything that a recipe is written from.
pub data Project {
  // The image that has the build tools, such as "golang:1.23". It's the main builder's.
  build_image: Text,
  // The main builder's setup commands, which are like any other builder's.
  build_setup: List<Text> = [],
  // Any other builders, for steps that need other tools.
  builders: List<Builder> = [],
  // The image that the final stage starts from, such as "debian:12-slim".
  run_image: Text,
  // Absolute paths that never reach the final stage, nor does anything below them. Mark sources,
  // caches, and the tools that come with the build image.
  build_only: List<Text> = [],
  steps: List<Step>,
  launch: Launch,
}

// A place for steps to run, which has its own tools and its own cache.
pub data Builder {
  name: Text,
  image: Text,
  // These run first, as root in /, just as a step's commands do. What they make counts as having
  // come with the image, so it leaves the builder only inside a declared output.
  setup: List<Text> = [],
}

// A unit of work, which copies its files in and then runs its commands.
//
// A path in the image may be relative to `directory`, and covers everything below it.
pub data Step {
  name: Text,
  // How often the step's own commands or files change, leaving aside the steps that it waits for.
  changes: Frequency,
  // Each is a file or folder in the build context, and its destination in the image, all of which
  // counts as written. A destination names a folder to copy into if it ends in "/", "/." or "/..",
  // or is `directory` or a folder above that, as in ("go.mod", "./"). Any other is the exact path
  // that the source gets, as in ("go.mod", "/src/go.mod").
  files: List<(Text, Text)> = [],
  // These run one after another in a single /bin/sh, and the first that fails stops the build.
  commands: List<Text> = [],
  reads: List<Text> = [],
  writes: List<Text> = [],
  // A name or a number, with an optional group, as in "app" or "1000:1000". It owns `files` too.
  user: Text = "root",
  directory: Text = "/",
  // Names and values. A value is literal, so $PATH in one isn't expanded. Here and in `arguments`,
  // README.md lists the names that are refused because a shell sets them, such as RANDOM.
  environment: List<(Text, Text)> = [],
  // Names and defaults. The commands find each as a variable, which holds what was given with
  // `--build-arg`, or else the default. A default is literal, and has to fit on one line.
  arguments: List<(Text, Text)> = [],
  // Runs the step only in the main builder, even if it touches no path that's for building only.
  needs_build_image: Bool = false,
  // Runs the step only in the builder of this name, whatever `needs_build_image` says.
  builder: Text? = none,
}

// These are in order, from the most stable.
pub type Frequency = rarely | monthly | weekly | daily | every_build

// How a container starts from the final image.
pub data Launch {
  // The program and its arguments. If it's empty, the run image's own command is kept.
  command: List<Text> = [],
  // This has no default, so that nobody runs as root without choosing to.
  user: Text,
  directory: Text = "/",
  // Names and values. A value is literal, and has to fit on one line.
  environment: List<(Text, Text)> = [],
}
