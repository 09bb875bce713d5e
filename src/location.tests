test "every spelling of a path gives the same location" {
  spelling = each("/app/src", "/app/src/", "//app//src", "/app/./src/.", "/app/lib/../src")
  expect Location.absolute(spelling).path() == "/app/src"
}

test "a relative path starts from its folder" {
  app = Location.absolute("/app")
  expect app.resolve("src").path() == "/app/src"
  expect app.resolve(".") == app
  expect app.resolve("..").path() == "/"
  expect app.resolve("/etc").path() == "/etc"
  expect app.resolve("./$id/[slug].ts").path() == "/app/$id/[slug].ts"
}

test "paths are compared by whole names" {
  app = Location.absolute("/app")
  source = Location.absolute("/app/src")
  expect app.contains(app) and app.contains(source) and not source.contains(app)
  expect source.overlaps(app) and Location.root().overlaps(source)
  expect not app.overlaps(Location.absolute(each("/apple", "/ap", "/app.d", "/srv/app")))
}

expect Location.absolute("app") fails :not_absolute
expect Location.absolute("/app/../..") fails :above_top
expect Location.absolute("/src/*.go") fails :pattern
expect Location.absolute("/a\nRUN b") fails :bad_character
expect Location.in_context("") fails :empty
expect Location.in_context("/etc") fails :not_relative
expect Location.in_context("../secret") fails :above_top
expect Location.in_context(`src\main.go`) fails :bad_character
expect Location.root().resolve("~/.cache") fails :unexpanded
expect Location.root().resolve("$HOME/go") fails :unexpanded

test "a location's path reads back as the same location" (path: Text) {
  location = Location.root().resolve(path) catch _ { return }
  expect Location.absolute(location.path()) == location
}
