// The script that clears a path before a copy, so that what the build deleted stays deleted.
//
// A plain `rm -rf` would also take the files that came with the run image, and the copy wouldn't
// bring those back. So that image is mounted for comparison, which adds nothing to a layer. So is
// the build's output, since a declaration doesn't say whether that's a file or a folder.
//
// For a copy into a builder, that builder's image, after its setup, stands in for the run image.

// No step's output can be hidden by these, since /dev isn't part of an image.
pub const base_image_mount = "/dev/base-image"
pub const build_stage_mount = "/dev/build-stage"

const script_lines: List<Text> = [
  `has() { [ -e "$1" ] || [ -L "$1" ]; };`,
  `is_folder() { [ -d "$1" ] && [ ! -L "$1" ]; };`,
  `remove() { rm -rf "$1" || exit; };`,
  `stays() { has "$base$1" || { [ "$1" = "$top" ] && is_folder "$1"; }; };`,
  `gives_way() { is_folder "$1" && ! is_folder "$base$1" &&`,
  `has "$built$1" && [ ! -d "$built$1" ]; };`,
  `clear() { for p; do has "$p" || continue;`,
  `if gives_way "$p" || ! stays "$p"; then remove "$p";`,
  `elif [ ! -L "$p" ]; then clear "$p"/* "$p"/.[!.]* "$p"/..?*; fi; done; };`,
  `top=$1; shift; clear "$@";`,
  `for p; do while p=${p%/*}; [ ${#p} -ge ${#top} ]; do`,
  `if gives_way "$p"; then remove "$p"; else stays "$p" || rmdir "$p" 2>/dev/null || true; fi;`,
  `done; done`,
]

// Its first argument is where the copy goes. It removes all that's at or below the others. Then it
// climbs from each of those to the first, and removes any folder that's now empty, or whose place a
// file of the build's will take. It leaves what came with the run image, and removes a link and not
// what that leads to.
//
// The copy brings back the emptied folders unless the build deleted them. But it doesn't give its
// own top folder an owner or permissions, so that one is only removed to make way for a file.
pub fn clearing_script() -> Text {
  "base={base_image_mount}; built={build_stage_mount}; {script_lines.join(" ")}"
}
