// The script that clears a path before a copy, so that what the build deleted stays deleted.
//
// A plain `rm -rf` would also take the files that came with the run image, and the copy wouldn't
// bring those back. So that image is mounted for comparison, which adds nothing to a layer. So is
// the build's output, since a declaration doesn't say whether that's a file or a folder.
//
// The script can't leave it to the system to follow a link in a mount, where an absolute one would
// lead back into the stage that's being cleared.
//
// For a copy into a builder, that builder's image, after its setup, stands in for the run image.

// No step's output can be hidden by these, since /dev isn't part of an image.
pub const base_image_mount = "/dev/base-image"
pub const build_stage_mount = "/dev/build-stage"

const script_lines: List<Text> = [
  `top=$1; shift;`,
  `has() { [ -e "$1" ] || [ -L "$1" ]; };`,
  `is_folder() { [ -d "$1" ] && [ ! -L "$1" ]; };`,
  `remove() { rm -rf "$1" || exit; };`,

  // Whether there's no link between a folder and a path below it.
  `is_direct() { q=$2; while q=${q%/*}; [ ${#q} -gt ${#1} ]; do [ ! -L "$q" ] || return; done; };`,

  // Sets `found` to where a path leads in this stage, as far as its folders exist.
  `locate() { q=$1; until cd -P "$q/" 2>/dev/null; do q=${q%/*}; done;`,
  `found=${PWD%/}${1#"$q"}; };`,

  // Gives a test what the run image has for a path. That's usually where this stage's links lead.
  // But a step may have moved a folder and left a link, so it then follows fewer and fewer of them.
  `in_base() { way=$2; while [ -n "$way" ]; do way=${way%/*}; locate "$way";`,
  `own=$base$found${2#"$way"}; "$1" "$own" && is_direct "$base" "$own" && return; done; false; };`,

  // Sets `output` to where the build's output is. Docker follows the links on the way to a mount's
  // source, so this only meets one if the whole stage is mounted. Linux gives up after 40.
  `at=; rest=${top%/*}/; hops=0; while [ -n "$rest" ]; do name=${rest%%/*}; rest=${rest#*/};`,
  `case $name in ''|.) ;; ..) at=${at%/*};; *) if [ -L "$built$at/$name" ]; then`,
  `hops=$((hops + 1)); [ "$hops" -le 40 ] && to=$(readlink "$built$at/$name") || exit;`,
  `rest=$to/$rest; case $to in /*) at=;; esac; else at=$at/$name; fi;; esac; done;`,
  `output=$built$at/${top##*/};`,

  `stays() { in_base has "$1" || { [ "$1" = "$top" ] && is_folder "$1"; }; };`,
  `gives_way() { new=$output${1#"$top"}; is_folder "$1" && has "$new" && [ ! -d "$new" ] &&`,
  `! in_base is_folder "$1"; };`,
  `clear() { for p; do has "$p" || continue;`,
  `if gives_way "$p" || ! stays "$p"; then remove "$p";`,
  `elif [ ! -L "$p" ] || [ "$p" = "$top" ]; then clear "$p"/* "$p"/.[!.]* "$p"/..?*; fi; done; };`,

  // A copy doesn't follow the links inside it, so it wouldn't bring back what's beyond one. A path
  // with such a link is cleared where it leads, and only if that's in the copy too. This is settled
  // before any link is removed.
  `locate "$top"; real=$found; for p; do is_direct "$top" "$p/" && continue;`,
  `locate "${p%/*}"; link=$found/${p##*/}; locate "$p"; for q in "$link" "$found"; do`,
  `case $q in "$real"/*) set -- "$@" "$top${q#"$real"}";; esac; done; done;`,

  `for path; do is_direct "$top" "$path" || continue; clear "$path";`,
  `while path=${path%/*}; [ ${#path} -ge ${#top} ]; do if gives_way "$path"; then remove "$path";`,
  `else stays "$path" || rmdir "$path" 2>/dev/null || true; fi; done; done`,
]

// Its first argument is where the copy goes. It removes all that's at or below the others. Then it
// climbs from each of those to the first, and removes any folder that's now empty, or whose place a
// file of the build's will take. It leaves what came with the run image. A link that it finds in a
// folder is removed or left like a file, and isn't followed.
//
// The copy brings back the emptied folders unless the build deleted them. But it doesn't give its
// own top folder an owner or permissions, so that one is only removed to make way for a file.
pub fn clearing_script() -> Text {
  "base={base_image_mount}; built={build_stage_mount}; {script_lines.join(" ")}"
}
