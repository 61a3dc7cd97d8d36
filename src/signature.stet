// Recognizes the author's signature, which may stand just where an answer would.
import unicode
import ./own_words

// Whether a paragraph's words are just her name or its first word, in any case.
pub fn is_only_name(words: [Str], name: Str) -> Bool {
  signed = own_words.above_underscores(words)
  if signed.is_empty() { return false }
  key = unicode.name_key(signed.join(" "))
  parts = unicode.words(name)
  [parts.join(" "), parts.first_items(1).join(" ")].any(form => unicode.name_key(form) == key)
}
