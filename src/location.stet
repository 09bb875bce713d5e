// Paths in an image or in the build context. Each has only one spelling, so that a rule about
// /app/src can't be dodged by writing /app//src or /app/lib/../src.

// The key begins and ends with a slash, so /app/ is a prefix of /app/src/ and not of /apple/.
pub type Location { key: Text }

pub table PathFault | message: Str {
  empty             | "is empty"
  not_absolute      | "has to begin with /"
  not_relative      | "has to be relative to the build context"
  above_top         | "climbs above the top folder"
  pattern           | "has a * or a ?, but patterns aren't supported, so name the files or their folder"
  unexpanded        | "begins with ~ or $, which isn't expanded"
  bad_character     | "has a backslash or a control character"
}

pub PathFault is Shown {
  fn text(self) -> Text { "the path {@message}" }
}

pub fn Location.root() -> Location { Location { key: "/" } }

pub fn Location.absolute(path: Str) -> Location fails PathFault {
  if not path.starts_with("/") { fail :not_absolute }
  Location.root().resolve(path)
}

// Reads the path of a file in the build context, whose top folder is treated as the root.
pub fn Location.in_context(path: Str) -> Location fails PathFault {
  if path.starts_with("/") { fail :not_relative }
  Location.root().resolve(path)
}

// Like `in_context`, for a file that may be anywhere in a copied folder, and so may have any name.
pub fn Location.of_real_file(path: Str) -> Location fails PathFault {
  if path.is_empty() { fail :empty }
  if path.starts_with("/") { fail :not_relative }
  Location.root().follow(path) else fail :above_top
}

// Reads a path that's either absolute or relative to this folder.
pub fn Location.resolve(self, path: Str) -> Location fails PathFault {
  if path.is_empty() { fail :empty }

  // Taken literally, these would overlap nothing, and a dependency would be silently missed.
  if path.has('*') or path.has('?') { fail :pattern }
  if path.starts_with("~") or path.starts_with("$") { fail :unexpanded }
  if path.has('\\') or has_control_character(path) { fail :bad_character }

  @follow(path) else fail :above_top
}

// Like `resolve`, but every character is part of a name. Returns none if it climbs above the root.
pub fn Location.follow(self, path: Str) -> Location? {
  whole = if path.starts_with("/") { "{path}" } else { "{@key}{path}" }
  var names = List<Str>()
  for name in whole.split('/') {
    match name {
      "" | "." => {}
      ".." => _ = try names.pop()
      else => names.push(name)
    }
  }

  var key = "/"
  for name in names { key.add("{name}/") }
  Location { key }
}

// Whether `other` is this path or is somewhere below it.
pub fn Location.contains(self, other: Location) -> Bool { other.key.starts_with(@key) }

// Whether some file could be in both.
pub fn Location.overlaps(self, other: Location) -> Bool {
  claim result
    == any shared_path: Location { @contains(shared_path) and other.contains(shared_path) }

  @contains(other) or other.contains(self)
}

pub fn Location.is_root(self) -> Bool { @key == "/" }

pub fn Location.path(self) -> Str {
  if @is_root() { "/" } else { @key.trim_suffix("/") }
}

// The path with a slash at its end.
pub fn Location.folder_path(self) -> Str { @key }

pub fn has_control_character(text: Str) -> Bool {
  text.bytes.any(byte => byte < ' ' or byte == 0x7f)
}
