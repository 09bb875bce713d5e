// Follows whole recipes with real shells and real links, in a temporary folder.
import io
import random
import recipe { Builder, Launch, Project, Recipe, Step }
import ./support/engine { Engine }
import ./support/shells { Shell }

// `image` makes what every image has, and `native` adds to the one that's copied into. That's the
// run image, or else the image of a builder whose one step reads `read_by_builder`.
data Scene { image: Text, native: Text = "true", steps: List<Step>, read_by_builder: Text? = none }

fn step(name: Str, command: Str, writes: List<Text>) -> Step {
  Step { name, changes: :daily, commands: [command], directory: "/stage", writes }
}

fn built(name: Str, command: Str, writes: List<Text>) -> Step {
  Step { ..step(name, command, writes), needs_build_image: true }
}

// A folder ends in a slash, a link in an @, and a folder that has mode 700 in "/ (private)".
const listing_script = `find . -type f; find . -type l | sed 's,$,@,'; `
  + `find . -type d ! -perm 700 | sed 's,$,/,'; find . -type d -perm 700 | sed 's,$,/ (private),'`

fn listing_of(engine: Engine) -> List<Text> {
  engine.script(listing_script)
    .lines()
    .map(path => "{path[2..]}")
    .filter(path => path != "")
    .sorted()
}

fn dockerfile_of(scene: Scene) -> Text {
  var steps = copy scene.steps
  if scene.read_by_builder is some(path) {
    steps.push(Step { ..step("last", "true", []), reads: [path], builder: "py" })
  }

  Recipe.of(Project {
    build_image: "tools",
    builders: [Builder { name: "py", image: "native" }],
    run_image: "native",
    steps,
    launch: Launch { user: "root" },
  }).dockerfile()
}

// All that the image has if the steps run in it, one after another, with no recipe.
fn image_as_listed(scene: Scene) -> List<Text> {
  io.with_temp_folder(temp => {
    engine = Engine.in_folder(temp)
    commands = scene.steps.flat_map(own => own.commands)
    _ = engine.script([scene.image, scene.native, commands.join("; ")].join("; "))
    listing_of(engine)
  })
}

// All that the image which is copied into has, by the end of its stage.
fn image_after(scene: Scene, shell: Shell) -> List<Text> {
  io.with_temp_folder(temp => {
    var engine = Engine.in_folder(temp)
    engine.shell = shell.install(engine.folder)
    _ = engine.script(scene.image)
    engine.finish_stage("tools", base: "tools")
    _ = engine.script(scene.native)

    last = if scene.read_by_builder is none { "final" } else { "build-b1" }
    var name: Text = "native"
    for line in dockerfile_of(scene).lines() {
      if line.words().list() is ["FROM", base, "AS", next] {
        if name == last { break }

        engine.finish_stage(name, base)
        name = next
      } else if not line.contains("/.recipe-empty") {
        engine.follow(line)
      }
    }

    listing_of(engine)
  })
}

// Checks what's at or below these paths.
fn check_paths(scene: Scene, paths: List<Text>, expected: List<Text>) {
  for shell in Shell.all {
    found = image_after(scene, shell).filter(own => paths.any(path => own.starts_with(path)))
    if found != expected.sorted() {
      panic("expected {expected}, but found {found}, under {shell}, for {scene}")
    }
  }
}

fn check_a_link_that_a_step_made() {
  expected: List<Text> = [
    "opt/app@", "usr/local/bin/", "usr/local/bin/pip", "usr/local/bin/python3",
    "usr/local/bin/tool",
  ]

  for target in ["/stage/usr/local", "../usr/local"] {
    for (seeding, deleting) in [("true", "true"), ("touch opt/app/bin/old", "rm opt/app/bin/old")] {
      scene = Scene {
        image: "mkdir -p opt usr/local/bin",
        native: "touch usr/local/bin/python3 usr/local/bin/pip",
        steps: [
          step("prefix", "ln -s {target} opt/app && {seeding}", ["opt/app"]),
          built("tool", "touch opt/app/bin/tool && {deleting}", ["opt/app/bin"]),
        ],
      }

      check_paths(scene, ["opt/app", "usr/local/bin"], expected)
      check_paths(
        Scene { ..scene, read_by_builder: "opt/app/bin" },
        ["opt/app", "usr/local/bin"],
        expected,
      )
    }
  }
}

fn check_a_link_that_came_with_the_image(target: Str) {
  app: Text = "var/run/app"
  seed = step("seed", "mkdir -p {app} && chmod 700 {app} && touch {app}/old", [app])
  scene = Scene {
    image: "mkdir run var; ln -s {target} var/run",
    steps: [seed, built("build", "mv {app}/old {app}/new", [app])],
  }

  shown: List<Text> = ["run/app", "var/run"]
  expected: List<Text> = ["run/app/ (private)", "run/app/new", "var/run@"]
  check_paths(scene, shown, expected)

  with_keep = Scene { ..scene, native: "mkdir run/app; touch run/app/keep" }
  check_paths(with_keep, shown, expected + ["run/app/keep"])

  replacing = built("build", "rm -r {app} && touch {app}", [app])
  check_paths(Scene { ..scene, steps: [seed, replacing] }, shown, ["run/app", "var/run@"])
}

// The copy of var has only the link, so clearing beyond it would also lose what the build kept.
fn check_a_link_that_leads_out_of_an_output() {
  app: Text = "var/run/app"
  image: Text = "mkdir run var; ln -s /stage/run var/run"
  seed = step("seed", "mkdir {app} && touch {app}/old {app}/kept", [app])
  check_paths(
    Scene { image, steps: [seed, built("build", "rm {app}/old", [app])] },
    ["run/app/"],
    ["run/app/", "run/app/kept"],
  )
  check_paths(
    Scene { image, steps: [seed, built("build", "rm {app}/old", ["var"])] },
    ["run/app/"],
    ["run/app/", "run/app/kept", "run/app/old"],
  )
}

// How a path comes to lead to a folder. A chain has a second link, which is always the image's.
type Route =
  | image_link
  | step_link
  | image_chain
  | step_chain
  // A step points the image's link elsewhere, or puts a folder in its place.
  | repointed
  | unlinked
  // A step moves the image's folder, and leaves a link. That may be beyond one of the image's.
  | moved
  | moved_beyond_a_link

// Steps declare `path`, and the image's own files for it are in `home`. `image` makes what every
// image has for that, and `making` is a step's command, which writes `writes`.
data Way { path: Text, home: Text, image: Text, making: Text = "true", writes: List<Text> = [] }

// `root` is how a link spells the root, from a folder just below it.
fn way_for(route: Route, link: Text, real: Text, root: Str) -> Way {
  to_real = "ln -s {root}/{real} '{link}'"
  to_hop = "ln -s {root}/srv/hop '{link}'"
  with_hop = "mkdir {real}; ln -s {root}/{real} srv/hop"

  // What the image's link led to has files that are named like the steps' own.
  with_decoy =
    "mkdir -p {real} srv/app/sub; touch srv/app/old srv/app/sub/old; " + "ln -s {root}/srv '{link}'"
  plain = Way { path: link, home: real, image: "mkdir {real}" }
  linked = Way { ..plain, writes: [link] }
  match route {
    :image_link => Way { ..plain, image: "mkdir {real}; {to_real}" }
    :step_link => Way { ..linked, making: to_real }
    :image_chain => Way { ..plain, image: "{with_hop}; {to_hop}" }
    :step_chain => Way { ..linked, image: with_hop, making: to_hop }
    :repointed => Way { ..linked, image: with_decoy, making: "rm '{link}'; {to_real}" }
    :unlinked => Way { ..linked, image: with_decoy, making: "rm '{link}'; mkdir '{link}'" }
    :moved => Way {
      path: link,
      home: link,
      image: "mkdir '{link}'",
      making: "mv '{link}' {real}; {to_real}",
      writes: [link, real],
    }
    :moved_beyond_a_link => Way {
      path: "{link}/in",
      home: "srv/in",
      image: "mkdir srv/in; ln -s {root}/srv '{link}'",
      making: "mv '{link}/in' {real}; ln -s {root}/{real} '{link}/in'",
      writes: ["{link}/in", real],
    }
  }
}

// Where a build step's output is. One that's above the link may have the link's folder in it too.
type Reach = beyond_the_link | at_the_link | above_both | above_the_link_alone

// The cases that README.md's limits leave.
table is_promised(route: Route, reach: Reach) -> Bool {
  // An output that's a step's link ships as what it leads to.
  :step_link or :step_chain      | :at_the_link => false
  // A step that moves files to a path in the output has written them, wherever they came from.
  :moved or :moved_beyond_a_link | :above_both  => false
  _                              | _            => true
}

fn pick(edit rng: random.Rng, items: List<Text>) -> Text { items[rng.below(items.size)] }

// A step makes a folder beyond a link, and a build step changes what's in it.
fn random_scene(route: Route, reach: Reach, seed: Int) -> Scene {
  var rng = random.new(seed)
  link = pick(edit rng, ["opt/link", "opt/my link"])
  real: Text = if reach == :above_both { "opt/real" } else { "usr/real" }
  way = way_for(route, link, real, pick(edit rng, ["/stage", ".."]))
  app = "{way.path}/{pick(edit rng, ["app", "app", "my app"])}"
  output: Text = match reach {
    :beyond_the_link => app
    :at_the_link => way.path
    :above_both | :above_the_link_alone => "opt"
  }

  seeding = "mkdir -p '{app}/sub'; chmod 700 '{app}'; touch '{app}/old' '{app}/sub/old'; "
    + "ln -s /stage/srv '{app}/away'"
  declarations: List<List<Text>> = [[app], [way.path], ["{app}/old", "{app}/sub/old", "{app}/away"]]
  seeded = declarations[rng.below(declarations.size)]

  var native: Text = "true"
  var changes: List<Text> = [
    "mv '{app}/old' '{app}/new'",
    "rm -r '{app}/sub' '{app}/away'",
    "rm -r '{app}/sub'; touch '{app}/sub'",
  ]

  if rng.chance(0.5) {
    home = "{way.home}{app[way.path.size..]}"
    native = "mkdir -p '{home}/lib'; touch '{home}/keep' '{home}/lib/keep'"
  } else {
    changes.push("rm -r '{app}'; touch '{app}'")
  }

  // What a link leads to outside an output isn't the build step's to change.
  change = if reach == :above_the_link_alone { "touch opt/new" } else { pick(edit rng, changes) }
  Scene {
    image: "mkdir opt srv usr; {way.image}",
    native,
    steps: [
      step("prefix", way.making, way.writes),
      step("seed", seeding, seeded),
      built("build", change, [output]),
    ],
  }
}

// Whatever links there are, the image is what the steps would give if they all ran in it.
fn check_every_way() {
  var seed = 0, wrong = List<Text>()
  for route in Route.all {
    for reach in Reach.all.filter(reach => is_promised(route, reach)) {
      for round in 0..(if reach == :beyond_the_link { 20 } else { 8 }) {
        seed += 1
        var scene = random_scene(route, reach, seed)
        if round % 4 >= 2 { scene.read_by_builder = "." }

        shell = Shell.all[round % 2]
        expected = image_as_listed(scene)
        found = image_after(scene, shell) catch stopped { ["{stopped}"] }
        if found != expected {
          wrong.push("expected {expected}, but found {found}, under {shell}, for {scene}")
        }
      }
    }
  }

  if wrong.first() is some(first) { panic("{wrong.size} of {seed} are wrong. First: {first}") }
}

fn main() {
  check_every_way()
  for target in ["/stage/run", "../run"] { check_a_link_that_came_with_the_image(target) }
  check_a_link_that_a_step_made()
  check_a_link_that_leads_out_of_an_output()
}
