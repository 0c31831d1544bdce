// Numbers that may be too large for an Int, such as a seed or those in a note.

// Whether a word is a whole number in bare digits, however many.
pub fn is_number(word: Str) -> Bool {
  not word.is_empty() and word.bytes.all(byte => byte.is_digit())
}
