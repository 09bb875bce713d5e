import ../tests/advice { advised_owning_step }

test "the demo's recipe fetches modules first, and ships only the server" {
  expect Recipe.of(go_service()).dockerfile() == """
    FROM golang:1.23 AS build

    # modules
    COPY go.mod /src/go.mod
    COPY go.sum /src/go.sum
    USER root
    WORKDIR /src
    RUN ["/bin/sh", "-c", "go mod download"]

    # sources
    COPY cmd /src/cmd

    # compile
    RUN ["/bin/sh", "-c", "export CGO_ENABLED=0 && go build -o /app/server ./cmd/server"]

    FROM debian:12-slim AS final

    # account
    USER root
    WORKDIR /
    RUN ["/bin/sh", "-c", "useradd --uid 10001 app"]

    # templates
    COPY templates /app/templates

    # Built by compile
    COPY --from=build /app/server /app/server

    # How a container starts
    USER app
    WORKDIR /app
    ENTRYPOINT ["/app/server"]

    """
}

test "a change to the demo's sources keeps its modules" {
  planned = Recipe.of(go_service())
  expect planned.repeated_by("cmd/server/main.go") == ["sources", "compile"]
  expect planned.repeated_by("go.mod") == ["modules", "sources", "compile"]
  expect planned.repeated_by("templates/home.html") == ["templates"]
}

test "README.md's step for an owner comes after the account, and all that's copied to /app" {
  var project = go_service()
  edit account = project.steps.first_where(step => step.name == "account") else panic("it's there")
  account.changes = each(:rarely, :monthly, :every_build)
  if each(false, true) {
    project.steps.insert(0, Step {
      name: "key",
      changes: :daily,
      files: [(".npmrc", "/app/.npmrc")],
    })

    project.build_only.push("/app/.npmrc")
  }

  project.steps.push(advised_owning_step())
  text = Recipe.of(project).dockerfile()
  (before, after) = (text.cut_text(" AS final\n").1 else "").cut_text("# own\n")
  for earlier in ["useradd", "COPY templates /app/templates", "/app/server /app/server"] {
    expect before.contains(earlier)
  }

  expect after?.contains("chown -R app .") == true
}
