// Sets up the toy Docker for a project, and builds its recipe with a shell of a few commands.
import fnv
import recipe { Project, Recipe }
import ./toy_docker { File, Files, Image, Tree, Variables, build, is_under }

// What a build starts from, apart from its recipe.
pub data Host {
  // The files in the build context.
  context: List<Text> = [],
  // The files that come with each image, by its name. Any other image is empty.
  image_files: List<(Text, List<Text>)> = [],
  // The variables that every image comes with.
  base_variables: Variables = Map(),
  // The values that are given for arguments.
  given: Variables = Map(),
}

// A file's contents tell where it came from.
pub fn file_from(path: Str, owner: Str = "root") -> File {
  File { contents: fnv.hash_64(path), owner }
}

// What `touch` makes.
pub const empty_file = File { contents: 0 }

pub fn files_at(paths: [Text]) -> Files { Map.of(paths, path => (path, file_from(path))) }

// Each image that the project names, with a key of its own in the cache.
pub fn Host.images_for(self, project: Project) -> Map<Text, Image> {
  files = Map.of_pairs(@image_files)
  names = project.builders.map(builder => builder.image) + [project.build_image, project.run_image]
  Map.of(names, name => {
    tree = Tree.of(files_at(files.get(name) else []))
    (name, Image { tree, base_variables: @base_variables, key: fnv.hash_64(name) })
  })
}

// Builds the project's recipe.
pub fn Host.image_of(self, project: Project) -> Image {
  text = Recipe.of(project).dockerfile()
  build(text, @images_for(project), files_at(@context), (script, _, directory, edit tree) => {
    for command in script.commands.split_text(" && ") { run(command, directory, edit tree) }
    0
  }, @given)
}

// A path is absolute, or else is below the directory.
fn run(command: Str, directory: Str, edit tree: Tree) {
  match command.words().list() {
    ["true"] => {}
    ["touch", path] => tree.put(resolved(path, directory), empty_file)
    ["mkdir", path] => tree.make_folder(resolved(path, directory))
    ["rm", path] => tree.remove(resolved(path, directory))
    ["chown", owner, "."] => tree.owners[directory] = owner
    ["test", "-f", path] => {
      if not tree.files.has(resolved(path, directory)) { panic("{command} fails") }
    }
    // This shows what a step found, by making a file below `to` for each one in `folder`.
    ["note", folder, to] => {
      for path in tree.files.keys().filter(path => is_under(path, folder)) {
        tree.put("{to}{path[folder.size..]}", empty_file)
      }
    }
    else => panic("can't run {command}")
  }
}

fn resolved(path: Str, directory: Str) -> Text {
  if path.starts_with("/") { path } else { "{directory.trim_suffix("/")}/{path}" }
}
