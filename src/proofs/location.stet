// Lemmas that relate a location's key to its names.
part of location

proof fn key_splits(names: [[u8]], rest: [u8]) {
  require every name in names { is_name(name) }

  claim (key_of(names) + rest).parts('/') == [""] + names + rest.parts('/')

  if names.last() is some(last) { key_splits(names[..names.size - 1], last + "/" + rest) }
}

proof fn key_reads_back(names: [[u8]]) {
  require every name in names { is_name(name) }

  claim names_in(key_of(names)) == names and is_key(key_of(names))

  key_splits(names, "")
  prove names.filter(name => name != "") == names
}

proof fn keys_start_alike(outer: [[u8]], inner: [[u8]]) {
  require every name in outer { is_name(name) }
  require every name in inner { is_name(name) }

  claim key_of(inner).starts_with(key_of(outer)) == outer.is_prefix_of(inner)

  if key_of(inner).starts_with(key_of(outer)) {
    rest = key_of(inner)[key_of(outer).size..]
    key_splits(outer, rest)
    key_splits(inner, "")
  } else if outer.is_prefix_of(inner) and outer.size < inner.size {
    keys_start_alike(outer, inner[..inner.size - 1])
  }
}

proof fn walk_in_two(start: [[u8]], first: [[u8]], second: [[u8]]) {
  claim if walk(start, first) is some(middle) {
    walk(start, first + second) == walk(middle, second)
  } else {
    walk(start, first + second) is none
  }

  if not second.is_empty() { walk_in_two(start, first, second[..second.size - 1]) }
}

proof fn names_lead_down(names: [[u8]]) {
  require every name in names { is_name(name) }

  claim walk([], [""] + names) == names

  if not names.is_empty() { names_lead_down(names[..names.size - 1]) }
}

// Putting a folder's key before a path is the same as starting from that folder.
proof fn key_leads_to_its_names(folder: Location, path: [u8]) {
  claim walk([], (folder.key + path).parts('/')) == walk(folder.names(), path.parts('/'))

  key_splits(folder.names(), path)
  names_lead_down(folder.names())
  walk_in_two([], [""] + folder.names(), path.parts('/'))
}
