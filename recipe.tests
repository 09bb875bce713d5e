import json
import ./src/clearing { clearing_script }
import ./src/examples { built, copying, marked_project, step }

test "a project with nothing to build has one stage" {
  expect Recipe.of(marked_project([copying("site", [("site", "/www")])])).dockerfile() == """
    FROM debian AS final

    # site
    COPY site /www

    # How a container starts
    USER nobody
    WORKDIR /

    """
}

test "a recipe lists each stage's steps, and what's copied between them" {
  compile = step("compile", :daily, ["/src", "/lib/libpq.so"], ["/app"])
  library = step("library", :rarely, writes: ["/lib/libpq.so"])
  recipe = Recipe.of(marked_project([
    copying("code", [("code", "/src")]),
    compile,
    library,
    step("fonts", :weekly),
  ]))
  expect recipe.build_steps() == ["library", "code", "compile"]
  expect recipe.final_steps() == ["library", "fonts"]
  expect recipe.copied_paths() == ["/app"]
}

test "marked paths are removed before a copy, and a test that comes after it still runs" {
  check = step("check", :daily, ["/lib/cache"])
  expect Recipe.of(marked_project([built("install", ["/lib"]), check])).dockerfile() == """
    FROM gcc AS build

    # install
    USER root
    WORKDIR /
    RUN ["/bin/sh", "-c", "true"]

    FROM build AS build-trimmed

    # Leave out what's for building only
    USER root
    WORKDIR /
    RUN ["rm", "-rf", "/lib/cache"]

    FROM build AS build-2

    # check
    USER root
    WORKDIR /
    RUN ["/bin/sh", "-c", "true"]

    # An empty folder for the final stage to copy
    WORKDIR /.recipe-empty

    FROM debian AS final

    # Built by install
    COPY --from=build-trimmed /lib /lib

    # This copies nothing, but keeps build-2 from being skipped
    COPY --from=build-2 /.recipe-empty /

    # How a container starts
    USER nobody
    WORKDIR /

    """
}

test "an argument is read before the first stage, and reaches its steps through an alias" {
  steps = [
    step("before", :daily),
    Step { ..step("stamp", :daily), arguments: [("VERSION", "dev")] },
    Step { ..step("label", :daily), arguments: [("VERSION", "no $version")] },
    step("after", :daily),
  ]

  (first, second) = ("RECIPE_ARG_VERSION_d55997bc", "RECIPE_ARG_VERSION_3b5126e2")
  expect Recipe.of(marked_project(steps)).dockerfile() == """
    # Build arguments, each with the alias that carries it to its steps
    ARG VERSION=dev
    ARG {first}="$VERSION"
    ARG VERSION="no \\$version"
    ARG {second}="$VERSION"

    FROM debian AS final

    # before
    USER root
    WORKDIR /
    RUN ["/bin/sh", "-c", "true"]

    # stamp
    ARG {first}
    RUN ["/bin/sh", "-c", "export VERSION=\\"${first}\\" && unset {first} && true"]

    # label
    ARG {second}
    RUN ["/bin/sh", "-c", "export VERSION=\\"${second}\\" && unset {first} {second} && true"]

    # after
    RUN ["/bin/sh", "-c", "unset {first} {second} && true"]

    # How a container starts
    USER nobody

    """
}

test "what the build may have deleted is cleared before a copy" {
  steps = [step("seed", :daily, writes: ["/app/data"]), built("bundle", ["/app"])]
  mounts = "--mount=type=bind,from=debian,target=/dev/base-image "
    + "--mount=type=bind,from=build,source=/app,target=/dev/build-stage/app"
  expect Recipe.of(marked_project(steps)).dockerfile().contains("""
    # Built by bundle
    RUN {mounts} ["/bin/sh", "-c", {json.encode(clearing_script)}, "sh", "/app", "/app/data"]
    COPY --from=build /app /app
    """)
}

test "an image that's named like a stage isn't taken for one" {
  run_image = each("build", "build-2", "build-trimmed", "final", "Build")
  steps = [step("seed", :daily, writes: ["/app/data"]), built("compile", ["/app"])]
  text = Recipe.of(Project { ..marked_project(steps), run_image }).dockerfile()
  expect text.contains("FROM {run_image}:latest AS final")
  expect text.contains(",from={run_image}:latest,")
}

fn web_app() -> Recipe {
  Recipe.of(marked_project([
    copying("code", [("code", "/src/code")], :every_build),
    copying("lock", [("lock", "/src/lock")], :weekly),
    step("fetch", :rarely, ["/src/lock"], ["/lib/modules"]),
    step("compile", :rarely, ["/src", "/lib/modules"], ["/app"]),
    copying("fonts", [("fonts", "/fonts")], :monthly),
    copying("pages", [("pages", "/pages")], :daily),
    step("warm up", :rarely, ["/app"], ["/warm"]),
  ]))
}

test "a changed source repeats what's built from it, and nothing more stable" {
  file = each("code/main.c", "./code/deep/*odd?.c", "code", "lock/../code/")
  expect web_app().repeated_by(file) == ["code", "compile", "warm up"]
}

test "a changed copy from the build repeats all that follows it in the final stage" {
  expect web_app().repeated_by("lock") == ["lock", "fetch", "pages", "code", "compile", "warm up"]
}

test "a file that only the final stage uses doesn't repeat the build" {
  expect web_app().repeated_by("fonts/serif.ttf") == ["fonts", "pages", "warm up"]
}

test "a file that no step copies repeats nothing" {
  expect web_app().repeated_by(each("README.md", "code.txt", "lockfile")) == []
}

test "a changed .dockerignore may repeat each step that copies files" {
  file = each(".dockerignore", "./.dockerignore", "docker/Dockerfile.dockerignore")
  expect web_app().repeated_by(file)
    == ["fonts", "lock", "fetch", "pages", "code", "compile", "warm up"]
}

test "a path that can't be in the context is refused, and not said to repeat nothing" {
  expect web_app().repeated_by("/code/main.c") fails :not_relative
  expect web_app().repeated_by("../code") fails :above_top
  expect web_app().repeated_by("") fails :empty
}
