import ./declared { Step }

fn final_text(work: [Work]) -> Text {
  recipe_text([Stage { base: :image("debian"), name: :final, work }], Aliases())
}

test "no step inherits the user, directory or variables of the one before" {
  install = Step {
    name: "install",
    changes: :weekly,
    files: [(".", ".")],
    commands: ["make install"],
    user: "app",
    directory: "/my app",
    environment: [("MODE", "fast")],
  }

  plain = Step { name: "plain", changes: :weekly, files: [("a/b", "/b")], commands: ["ldconfig"] }
  steps = [install, plain, Step { ..plain, name: "again", files: [] }]
  expect final_text(steps.map(step => Work.step(Task.read(step)))) == """
    FROM debian AS final

    # install
    COPY --chown=app [".", "/my app/"]
    USER app
    WORKDIR "/my app"
    RUN ["/bin/sh", "-c", "export MODE=fast && make install"]

    # plain
    COPY a/b /b
    USER root
    WORKDIR /
    RUN ["/bin/sh", "-c", "ldconfig"]

    # again
    RUN ["/bin/sh", "-c", "ldconfig"]

    """
}

test "the launch has its own setting" {
  setting = Setting.read(:launch, "65532", "/srv", [("GREETING", "hi $there")])
  expect final_text([:launch(setting, ["/srv/run", "--port=80"])]) == """
    FROM debian AS final

    # How a container starts
    USER 65532
    WORKDIR /srv
    ENV GREETING="hi \\$there"
    ENTRYPOINT ["/srv/run", "--port=80"]

    """
}

test "a launch with no command keeps the image's own" {
  setting = Setting.read(:launch, "root", "/", [])
  expect not final_text([:launch(setting, [])]).contains("ENTRYPOINT")
}
