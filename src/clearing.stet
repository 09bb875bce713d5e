// The script that clears a path before a copy, so that what the build deleted stays deleted.
//
// A plain `rm -rf` would also take the files that came with the run image, and the copy wouldn't
// bring those back. So that image is mounted for comparison, which adds nothing to a layer. So is
// the build's output, since a declaration doesn't say whether that's a file or a folder.

// No step's output can be hidden by these, since /dev isn't part of an image.
pub const base_image_mount = "/dev/base-image"
pub const build_stage_mount = "/dev/build-stage"

const script_lines: List<Text> = [
  `has() { [ -e "$1" ] || [ -L "$1" ]; };`,
  `is_folder() { [ -d "$1" ] && [ ! -L "$1" ]; };`,
  `stays() { has "$base$1" || { [ "$1" = "$top" ] && is_folder "$1" && [ -d "$built$1" ]; }; };`,
  `clear() { for p; do has "$p" || continue;`,
  `if ! stays "$p"; then rm -rf "$p" || exit;`,
  `elif [ ! -L "$p" ]; then clear "$p"/* "$p"/.[!.]* "$p"/..?*; fi; done; };`,
  `top=$1; shift; clear "$@";`,
  `for p; do while p=${p%/*}; [ ${#p} -gt ${#top} ]; do`,
  `has "$base$p" || rmdir "$p" 2>/dev/null || true; done; done`,
]

// Its first argument is where the copy goes. It removes all that's at or below the others, and then
// the emptied folders between those and the first. It leaves any path that the run image has,
// and removes a link and not what that leads to.
//
// The copy brings back those folders unless the build deleted them. But it doesn't give its own top
// folder an owner or permissions, so that one stays if the output is a folder too.
pub fn clearing_script() -> Text {
  "base={base_image_mount}; built={build_stage_mount}; {script_lines.join(" ")}"
}
