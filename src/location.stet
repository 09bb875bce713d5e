// Paths in an image or in the build context. Each has only one spelling, so that a rule about
// /app/src can't be dodged by writing /app//src or /app/lib/../src.
part proofs/location

// The key begins and ends with a slash, so /app/ is a prefix of /app/src/ and not of /apple/.
pub type Location { key: Text }
  claim is_key(@key)

pub table PathFault | message: Str {
  empty             | "is empty"
  not_absolute      | "has to begin with /"
  not_relative      | "has to be relative to the build context"
  above_top         | "climbs above the top folder"
  pattern           | "has a * or a ?, but patterns aren't supported, so name the files or their folder"
  unexpanded        | "begins with ~ or $, which isn't expanded"
  bad_character     | "has a backslash or a control character"
}

pub PathFault is Shown {
  fn text(self) -> Text { "the path {@message}" }
}

pub fn Location.root() -> Location {
  claim result.names() == []

  Location { key: "/" }
}

pub fn Location.absolute(path: Str) -> Location fails PathFault {
  claim if succeeds { path.starts_with("/") and result.is_at([], path) }

  if not path.starts_with("/") { fail :not_absolute }
  Location.root().resolve(path)
}

// Reads the path of a file in the build context, whose top folder is treated as the root.
pub fn Location.in_context(path: Str) -> Location fails PathFault {
  claim if succeeds { result.is_at([], path) }

  if path.starts_with("/") { fail :not_relative }
  Location.root().resolve(path)
}

// Like `in_context`, for a file that may be anywhere in a copied folder, and so may have any name.
pub fn Location.of_real_file(path: Str) -> Location fails PathFault {
  claim if succeeds { result.is_at([], path) }

  if path.is_empty() { fail :empty }
  if path.starts_with("/") { fail :not_relative }
  Location.root().follow(path) else fail :above_top
}

// Reads a path that's either absolute or relative to this folder.
pub fn Location.resolve(self, path: Str) -> Location fails PathFault {
  claim if succeeds { result.is_at(@names(), path) }

  if path.is_empty() { fail :empty }

  // Taken literally, these would overlap nothing, and a dependency would be silently missed.
  if path.has('*') or path.has('?') { fail :pattern }
  if path.starts_with("~") or path.starts_with("$") { fail :unexpanded }
  if path.has('\\') or has_control_character(path) { fail :bad_character }

  @follow(path) else fail :above_top
}

// Like `resolve`, but every character is part of a name. Returns none if it climbs above the root.
pub fn Location.follow(self, path: Str) -> Location? {
  claim (result is none) == (destination_of(@names(), path) is none)
  claim if result is some(found) { found.is_at(@names(), path) }

  whole = if path.starts_with("/") { "{path}" } else { "{@key}{path}" }
  proof key_leads_to_its_names(self, path)
  spec moves = whole.parts('/')
  prove destination_of(@names(), path) == walk([], moves)

  var names = List<Str>()
  spec var done = 0
  for name in whole.split('/') {
    invariant 0 <= done <= moves.size and _rest.remaining() == moves[done..]
    invariant walk([], moves[..done]) == names

    spec done += 1
    proof walk_in_two([], moves[..done], moves[done..])
    match name {
      "" | "." => {}
      ".." => _ = try names.pop()
      else => names.push(name)
    }
  }

  var key = "/"
  for at, name in names {
    invariant key == key_of(names[..at])

    key.add("{name}/")
  }

  proof key_reads_back(names)
  Location { key }
}

// Whether `other` is this path or is somewhere below it.
pub fn Location.contains(self, other: Location) -> Bool { other.key.starts_with(@key) }

// Paths are compared by whole names, and two with the same names are equal.
pub proof fn compared_by_names(outer: Location, inner: Location) {
  claim outer.contains(inner) == outer.names().is_prefix_of(inner.names())
  claim (outer == inner) == (outer.names() == inner.names())

  keys_start_alike(outer.names(), inner.names())
}

// Whether some file could be in both.
pub fn Location.overlaps(self, other: Location) -> Bool {
  claim result
    == any shared_path: Location { @contains(shared_path) and other.contains(shared_path) }

  // Only the shorter can contain the other. Planning asks this of every two paths.
  if @key.size <= other.key.size { @contains(other) } else { other.contains(self) }
}

pub fn Location.is_root(self) -> Bool { @key == "/" }

pub fn Location.path(self) -> Str {
  if @is_root() { "/" } else { @key.trim_suffix("/") }
}

// The path with a slash at its end.
pub fn Location.folder_path(self) -> Str { @key }

// Either way of writing a location leads back to it, from any folder.
pub proof fn written_path_leads_back(location: Location, start: Location) {
  claim location.is_at(start.names(), location.path())
  claim location.is_at(start.names(), location.folder_path())

  key_leads_to_its_names(location, "")
  prove location.key == key_of(location.names())
  prove location.key.starts_with("/") and location.key.ends_with("/")
  if not location.is_root() {
    prove location.key == location.path() + "/"
    parts_join(location.path(), '/', "")
  }
}

pub fn has_control_character(text: Str) -> Bool {
  text.bytes.any(byte => byte < ' ' or byte == 0x7f)
}

// The names that lead to it from the root.
pub spec fn Location.names(self) -> [[u8]] { names_in(@key) }

// Whether this is where `path` leads, from the folder with the names in `start`.
pub spec fn Location.is_at(self, start: [[u8]], path: [u8]) -> Bool {
  opaque
  destination_of(start, path) == @names()
}

// This is none if the path climbs above the root.
spec fn destination_of(start: [[u8]], path: [u8]) -> [[u8]]? {
  walk(if path.starts_with("/") { [] } else { start }, path.parts('/'))
}

spec fn walk(start: [[u8]], moves: [[u8]]) -> [[u8]]? {
  move = moves.last() else return start
  here = try walk(start, moves[..moves.size - 1])
  if move == "" or move == "." { return here }
  if move != ".." { return here + [move] }
  if here.is_empty() { none } else { here[..here.size - 1] }
}

spec fn names_in(key: [u8]) -> [[u8]] { key.parts('/').filter(name => name != "") }

spec fn key_of(names: [[u8]]) -> [u8] {
  claim result.starts_with("/") and result.ends_with("/")

  last = names.last() else return "/"
  key_of(names[..names.size - 1]) + last + "/"
}

spec fn is_name(name: [u8]) -> Bool {
  name != "" and name != "." and name != ".." and not name.has('/')
}

spec fn is_key(key: [u8]) -> Bool {
  opaque
  key == key_of(names_in(key)) and every name in names_in(key) { is_name(name) }
}
