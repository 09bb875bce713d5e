// Prints the Dockerfile for a Go service. Given paths, it says what a change to each would repeat.
import recipe { Launch, Project, Recipe, Step }

fn go_service() -> Project {
  Project {
    build_image: "golang:1.23",
    run_image: "debian:12-slim",
    build_only: ["/src", "/go", "/usr/local/go"],
    steps: [
      Step { name: "sources", changes: :every_build, files: [("cmd", "/src/cmd")] },
      Step { name: "templates", changes: :daily, files: [("templates", "/app/templates")] },
      Step {
        name: "modules",
        changes: :weekly,
        directory: "/src",
        files: [("go.mod", "go.mod"), ("go.sum", "go.sum")],
        commands: ["go mod download"],
        writes: ["/go/pkg"],
      },
      Step {
        name: "compile",
        changes: :rarely,
        directory: "/src",
        environment: [("CGO_ENABLED", "0")],
        commands: ["go build -o /app/server ./cmd/server"],
        reads: ["/src", "/go/pkg"],
        writes: ["/app/server"],
      },
      Step {
        name: "account",
        changes: :rarely,
        commands: ["useradd --uid 10001 app"],
        writes: ["/etc/passwd", "/etc/group"],
      },
    ],
    launch: Launch { command: ["/app/server"], user: "app", directory: "/app" },
  }
}

fn main() {
  planned = Recipe.of(go_service())
  if Env.args().is_empty() { Console.print(planned.dockerfile().trim_end()) }
  for argument in Env.args() {
    file = argument.utf8_lossy()
    names = planned.repeated_by(file)
    Console.print("{file} repeats {if names.is_empty() { "nothing" } else { names.join(", ") }}")
  }
}
