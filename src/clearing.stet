// The RUN that clears the way for a copy. A COPY only adds and replaces, so without this the files
// that the build deleted would stay.
//
// Its script is given `top`, which is where the copy goes, and then the paths to clear, which are
// at or below that. It has three phases:
// 1. It finds the build's output, to see what the copy will bring.
// 2. For each path that goes through a link inside the copy, it works out where that leads.
// 3. It removes all that's at or below each path. Then it climbs from there to `top`, and removes
//    any folder that's now empty, or whose place a file of the build's will take.
//
// A plain `rm -rf` would also take the files that came with the run image, and the copy wouldn't
// bring those back. So that image is mounted for comparison, which adds nothing to a layer. So is
// the build's output, since a declaration doesn't say whether that's a file or a folder. For a copy
// into a builder, that builder's image, after its setup, stands in for the run image.
//
// A link on the way to `top` is followed, and so is one at `top` that came with the image. Any link
// that's found in a folder is removed or left like a file. The script can't leave it to the system
// to follow a link in a mount, where an absolute one would lead back into the stage being cleared.
import ./quoting { is_plain, json_array }
import ./stage { StagedTransfer }

// No step's output can be hidden by these, since /dev isn't part of an image.
const base_image_mount = "/dev/base-image"
const build_stage_mount = "/dev/build-stage"

// All that follows the word RUN.
pub fn clearing_operands(staged: StagedTransfer) -> Text {
  StagedTransfer { transfer, source, base } = staged
  top = transfer.path.path()
  visible = mount_source(top)
  words: List<Text> = ["/bin/sh", "-c", clearing_script, "sh", top]
  "--mount=type=bind,from={base},target={base_image_mount} "
    + "--mount=type=bind,from={source},source={visible},target={build_stage_mount}{visible} "
    + json_array(words + transfer.cleared.map(path => "{path.path()}"))
}

// What to mount to see an absolute path. Mounting the whole stage would miss the cache even if the
// output came out the same. But a flag can only have a path that needs no quoting, since Docker
// splits it at commas and doesn't read it as it does an argument. So this is the path itself, or
// the folder that it's in, or else the root, since a link further up could lead anywhere.
fn mount_source(path: Str) -> Text {
  folder = path.cut_last('/').0
  if is_plain(path) { path } else if is_plain(folder) { folder } else { "/" }
}

// Any change to this text, even to its order or a variable's name, discards users' caches. Line
// breaks and indentation aren't part of it, so each statement needs its semicolon.
//
// A shell's variables are all global. These are the only ones that pass from one piece to another:
//   base, built  where the image and the build's stage are mounted
//   top          where the copy goes
//   "$@"         the paths to clear
//   output       where the build's version of `top` is, once phase 1 has run
//   found        the answer of the last `locate`
// Each piece names the others that it overwrites, which a caller mustn't need afterward.
pub const clearing_script: Text = on_one_line([
  read_arguments,
  define_basics,
  define_is_direct,
  define_locate,
  define_in_base,
  phase_1_find_the_output,
  define_stays,
  define_gives_way,
  define_clear,
  phase_2_follow_inner_links,
  phase_3_clear_and_climb,
])

fn on_one_line(pieces: [Text]) -> Text { pieces.join(" ").words().list().join(" ") }

const read_arguments: Text = "base={base_image_mount}; built={build_stage_mount}; top=$1; shift;"

// Docker follows the links on the way to a mount's source, as it does for the copy. So this only
// meets one if the whole stage is mounted, and then follows it within that stage. Linux gives up
// after 40. `at` is the way so far and `rest` is what's left. It also overwrites hops, name and to.
const phase_1_find_the_output: Text = `
  at=;
  rest=${top%/*}/;
  hops=0;
  while [ -n "$rest" ]; do
    name=${rest%%/*};
    rest=${rest#*/};
    case $name in
      ''|.) ;;
      ..) at=${at%/*};;
      *)
        if [ -L "$built$at/$name" ]; then
          hops=$((hops + 1));
          [ "$hops" -le 40 ] && to=$(readlink "$built$at/$name") || exit;
          rest=$to/$rest;
          case $to in /*) at=;; esac;
        else
          at=$at/$name;
        fi;;
    esac;
  done;
  output=$built$at/${top##*/};
  `

// A copy doesn't follow the links inside it, so it wouldn't bring back what's beyond one. A path
// with such a link is cleared where it leads, and only if that's in the copy too. So this adds
// those places to the paths, before any link is removed. It overwrites real, p, link and q.
const phase_2_follow_inner_links: Text = `
  locate "$top";
  real=$found;
  for p; do
    is_direct "$top" "$p/" && continue;
    locate "${p%/*}";
    link=$found/${p##*/};
    locate "$p";
    for q in "$link" "$found"; do
      case $q in "$real"/*) set -- "$@" "$top${q#"$real"}";; esac;
    done;
  done;
  `

// This skips the paths that are beyond a link, which phase 2 has dealt with. The copy brings back
// the emptied folders unless the build deleted them. It overwrites path.
const phase_3_clear_and_climb: Text = `
  for path; do
    is_direct "$top" "$path" || continue;
    clear "$path";
    while path=${path%/*}; [ ${#path} -ge ${#top} ]; do
      if gives_way "$path"; then
        remove "$path";
      else
        stays "$path" || rmdir "$path" 2>/dev/null || true;
      fi;
    done;
  done
  `

// `clear PATH...` removes all that doesn't stay, at or below each path. It overwrites p, and so
// can't use that after it has called itself.
const define_clear: Text = `
  clear() {
    for p; do
      has "$p" || continue;
      if gives_way "$p" || ! stays "$p"; then
        remove "$p";
      elif [ ! -L "$p" ] || [ "$p" = "$top" ]; then
        clear "$p"/* "$p"/.[!.]* "$p"/..?*;
      fi;
    done;
  };
  `

// `stays PATH` is true of what came with the image. It's also true of a folder at `top`, since a
// copy doesn't give its own top folder an owner or permissions.
const define_stays: Text = `
  stays() {
    in_base has "$1" || { [ "$1" = "$top" ] && is_folder "$1"; };
  };
  `

// `gives_way PATH` is true of a folder whose place a file of the build's will take, unless the
// folder came with the image. It overwrites new.
const define_gives_way: Text = `
  gives_way() {
    new=$output${1#"$top"};
    is_folder "$1" && has "$new" && [ ! -d "$new" ] && ! in_base is_folder "$1";
  };
  `

// `in_base TEST PATH` gives the test what the image has for the path. That's usually where this
// stage's links lead. But a step may have moved a folder and left a link, so it then follows fewer
// and fewer of them. It overwrites way, own, found and q.
const define_in_base: Text = `
  in_base() {
    way=$2;
    while [ -n "$way" ]; do
      way=${way%/*};
      locate "$way";
      own=$base$found${2#"$way"};
      "$1" "$own" && is_direct "$base" "$own" && return;
    done;
    false;
  };
  `

// `locate PATH` sets `found` to where the path leads in this stage, as far as its folders exist. It
// overwrites q, and changes the directory.
const define_locate: Text = `
  locate() {
    q=$1;
    until cd -P "$q/" 2>/dev/null; do q=${q%/*}; done;
    found=${PWD%/}${1#"$q"};
  };
  `

// `is_direct FOLDER PATH` is true if there's no link between the folder and a path below it. It
// overwrites q.
const define_is_direct: Text = `
  is_direct() {
    q=$2;
    while q=${q%/*}; [ ${#q} -gt ${#1} ]; do
      [ ! -L "$q" ] || return;
    done;
  };
  `

// A link counts as a file, even if it's broken. A removal that fails stops the build.
const define_basics: Text = `
  has() { [ -e "$1" ] || [ -L "$1" ]; };
  is_folder() { [ -d "$1" ] && [ ! -L "$1" ]; };
  remove() { rm -rf "$1" || exit; };
  `
