// The script that clears a path before a copy, so that what the build deleted stays deleted.
//
// A plain `rm -rf` would also take the files that came with the run image, and the copy wouldn't
// bring those back. So that image is mounted for comparison, which adds nothing to a layer.

// No step's output can be hidden by this, since /dev isn't part of an image.
pub const base_image_mount = "/dev/base-image"

const script_lines: List<Text> = [
  `has() { [ -e "$1" ] || [ -L "$1" ]; };`,
  `clear() { for p; do has "$p" || continue;`,
  `if ! has "$base$p"; then rm -rf "$p" || exit;`,
  `elif [ ! -L "$p" ]; then clear "$p"/* "$p"/.[!.]* "$p"/..?*; fi; done; };`,
  `top=$1; shift; clear "$@";`,
  `for p; do while p=${p%/*}; [ ${#p} -gt ${#top} ]; do`,
  `has "$base$p" || rmdir "$p" 2>/dev/null || true; done; done`,
]

// Its first argument is where the copy goes. It removes all that's at or below the others, and then
// the emptied folders between those and the first. It leaves any path that the mounted image has,
// and removes a link and not what that leads to.
//
// The copy brings back those folders unless the build deleted them. But it doesn't give its own top
// folder an owner, so that one isn't removed just for being empty.
pub fn clearing_script() -> Text { "base={base_image_mount}; {script_lines.join(" ")}" }
