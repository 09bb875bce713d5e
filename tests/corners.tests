// Corners of the rules, which a caller can see but a larger example wouldn't show.
import json
import recipe { Launch, Project, Recipe, Step }
import ../src/examples { copying, project_of, step }

test "a project with no steps only says how a container starts" {
  planned = Recipe.of(project_of([]))
  expect planned.dockerfile().lines()
    == ["FROM debian AS final", "", "# How a container starts", "USER nobody", "WORKDIR /"]
  expect planned.build_steps() == [] and planned.final_steps() == []
  expect planned.repeated_by("a") == []
}

test "the user 0 is root, but with a group it waits for the account files" {
  account = step("account", writes: ["/etc/passwd"])
  conf = copying("conf", [("a", "/a")], :rarely)

  alone = Recipe.of(project_of([account, Step { ..conf, user: "0" }]))
  expect alone.final_steps() == ["conf", "account"]
  expect alone.dockerfile().lines().has("COPY a /a")

  with_group = Recipe.of(project_of([account, Step { ..conf, user: "0:0" }]))
  expect with_group.final_steps() == ["account", "conf"]
  expect with_group.dockerfile().lines().has("COPY --chown=0:0 a /a")
}

test "a step that reads one of the image's own files gets a later step's version" {
  backup = step("backup", :daily, ["/etc/app.conf"], ["/backup"])
  conf = copying("conf", [("app.conf", "/etc/app.conf")])
  expect Recipe.of(project_of([backup, conf])).final_steps() == ["conf", "backup"]
}

test "a change to the whole context repeats the first step that copies files, and what follows" {
  steps = [
    step("fonts", writes: ["/fonts"]),
    copying("site", [("public", "/www")]),
    step("index", writes: ["/index"]),
  ]

  expect Recipe.of(project_of(steps)).repeated_by(".") == ["site", "index"]
}

test "the launch's arguments aren't checked against the marks" {
  launch = Launch { command: ["node", "/src/index.js"], user: "nobody" }
  text = Recipe.of(Project { ..project_of([], ["/src"]), launch }).dockerfile()
  expect text.lines().last() == `ENTRYPOINT ["node", "/src/index.js"]`
}

fn script_of(environment: List<(Text, Text)>, commands: List<Text>) -> Text {
  text = Recipe.of(project_of([Step { ..step("only"), environment, commands }])).dockerfile()
  line = text.lines().first_where(line => line.starts_with("RUN ")) else panic("there's a RUN")
  json.decode<List<Text>>(line.trim_prefix("RUN "))[2]
}

test "a step's script gives UID to a new shell, and the other variables to its commands" {
  expect script_of([("MODE", "fast"), ("UID", "1000")], ["make", "make install"])
    == "exec env UID=1000 /bin/sh -c 'export MODE=fast && make && make install'"
}

test "a step's script quotes a command's status if the step sets IFS" {
  expect script_of([("IFS", "1")], ["a; b", "c"]) == `export IFS=1 && eval 'a; b'; (exit "$?") && c`
}
