// Checks on the characters in a name or a command.
import ./location { has_control_character }
import ./problem { Place, Problem }

const letters_and_digits = "abcdefghijklmnopqrstuvwxyzABCDEFGHIJKLMNOPQRSTUVWXYZ0123456789"

// Whether the text is one or more letters, digits and characters from `punctuation`.
pub fn is_word(text: Str, punctuation: Str) -> Bool {
  not text.is_empty()
    and text.bytes.all(byte => letters_and_digits.bytes.has(byte) or punctuation.bytes.has(byte))
}

// A step's name or a builder's, which the recipe shows in a comment.
pub fn check_name(place: Place, name: Str) fails Problem {
  if name.is_blank() or has_control_character(name) { fail Problem { place, reason: :bad_name } }
}

pub fn check_command(place: Place, words: [Text]) fails Problem {
  if words.any(word => word.bytes.has(0)) { fail Problem { place, reason: :bad_command } }
}
