// Writes text so that a Dockerfile's parser reads it back unchanged.
import json
import ./words { is_word }

// The form of RUN, COPY and ENTRYPOINT that can hold any argument on one line.
pub fn json_array(words: [Text]) -> Text { "[{words.map(word => json.encode(word)).join(", ")}]" }

// An argument of WORKDIR, ENV or ARG, where Docker expands variables and removes quotes.
pub fn docker_word(text: Str) -> Text {
  if is_plain(text) { text } else { "\"{escape(text, `"$\`)}\"" }
}

// The arguments of a COPY. Docker treats them as it does a `docker_word`, even in an array, and
// then reads the source as a pattern.
pub fn copy_arguments(source: Str, destination: Str) -> Text {
  if is_plain(source) and is_plain(destination) { return "{source} {destination}" }

  // The ./ keeps a name from being taken for a flag, a URL or a here-document.
  prefix = if source.starts_with("/") or is_plain(source) { "" } else { "./" }
  pattern = prefix + source.replace("[", "[[]")
  json_array([escape(pattern, `"'$`), escape(destination, `"'$`)])
}

// Whether Docker reads it as it is, even in a flag.
pub fn is_plain(text: Str) -> Bool { is_word(text, "/._-+") and not text.starts_with("-") }

fn escape(text: Str, special: Str) -> Text {
  var escaped = ""
  for char in text.chars {
    if special.chars.has(char) { escaped.push('\\') }
    escaped.push_char(char)
  }

  escaped
}
