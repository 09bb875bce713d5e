// Checks the names of images, and compares them as Docker reads them, where gcc is
// docker.io/library/gcc:latest.
import ./problem { Place, Problem }
import ./words { is_word }

// `tag` is none if only a digest says which version it is.
type Reference { repository: Str, tag: Str?, digest: Str? }

pub fn check_image(place: Place, image: Str) fails Problem {
  if not is_word(image, "._-/:@") or image.starts_with("-") {
    fail Problem { place, reason: :bad_image(image) }
  }
}

// Whether the names alone show that they're one image. Two different tags may be too.
pub fn is_same_image(one_name: Str, other_name: Str) -> Bool {
  one = Reference.read(one_name)
  other = Reference.read(other_name)
  if one.digest is not none and other.digest is not none { return one.digest == other.digest }
  one.repository == other.repository and one.tag == other.tag
}

fn Reference.read(name: Str) -> Reference {
  (tagged, digest) = name.cut('@')
  (before, after) = tagged.cut_last(':')

  // A colon that's followed by a slash comes before a registry's port.
  if after is some(tag) and not tag.has('/') {
    return Reference { repository: short_name(before), tag, digest }
  }

  Reference {
    repository: short_name(tagged),
    tag: if digest is none { "latest" } else { none },
    digest,
  }
}

fn short_name(repository: Str) -> Str {
  path = repository.strip_prefix("index.docker.io/") else repository.trim_prefix("docker.io/")
  if path.count("/") == 1 { path.trim_prefix("library/") } else { path }
}
