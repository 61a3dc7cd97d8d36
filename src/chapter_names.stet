// Finds where a line of a reply names a chapter, and which names are one chapter's respelled.
import unicode

pub type Names {
  headings_by_number: Map<Int, Text>,
  titles: List<Title>,  // the longest first, so that "Appendix" doesn't hide "Appendix B"
  keys: List<Text>,     // one for each heading
}

data Title { key: Text, heading: Text }

// The headings are in the order that the chapters were loaded. The one at `own` is the reply's own
// chapter, which isn't looked for, but keeps its number from meaning another.
pub fn Names.new(headings: [Text], own: Int? = none) -> Names {
  claim every at, heading in headings { own == at or result.keys.has(key_of(heading)) }

  var names = Names { headings_by_number: Map(), titles: [], keys: [] }
  var taken = Set<Int>(), titled = List<(Int, Int)>()
  for at, heading in headings {
    key = key_of(heading)
    plain = plain_number(key)
    if plain is some(number) { taken.add(number) }
    if number_before_title(key) is some(number) { titled.push((at, number)) }
    if own == at { continue }
    names.keys.push(key)
    if plain is some(number) {
      names.headings_by_number[number] = heading
    } else {
      names.titles.push(Title { key, heading })
    }
  }

  // A number that no plain chapter has means the first that begins with it.
  for (at, number) in titled {
    if taken.add(number) and own != at { names.headings_by_number[number] = headings[at] }
  }

  names.titles.sort_by(title => -title.key.size)
  names
}

fn plain_number(key: Str) -> Int? {
  (number, "") = try split_numbered(key) else return none
  number
}

// Reads the 2 in "2 the flood", "2. the flood" or "chapter 2: the flood".
fn number_before_title(key: Str) -> Int? {
  (number, rest) = try (split_numbered(key) else split_digits(key))
  if [" ", ". ", ": "].any(gap => rest.starts_with(gap)) { number } else { none }
}

pub data Mention { heading: Text, begins_line: Bool }

pub fn Names.first_in(self, line: Str) -> Mention? { @all_in(line).first() }

// Returns the chapters that the line names, in any case and in whole words.
pub fn Names.all_in(self, line: Str) -> List<Mention> {
  key = key_of(line)

  // A mail program writes bold text between stars.
  start = key.skip(0, "*")
  var mentions = List<Mention>(), is_after_word = false
  for (at, c) in unicode.char_indices(key) {
    if not is_after_word and @at_start_of(key[at..]) is some(heading) {
      mentions.push(Mention { heading, begins_line: at <= start })
    }

    is_after_word = is_in_word(c)
  }

  mentions
}

// Recognizes "Chapter 2" and "And for chapter 2:", but not "And for ch. 2:".
pub fn Names.ends_with_heading(self, line: Str) -> Bool {
  key = key_of(unicode.trim_where(line, c => c is ':' | '*' or c.is_space()))
  if @keys.any(heading => ends_with_words(key, heading)) { return true }
  (before, digits) = unicode.split_suffix_where(key, c => c.is_digit())
  number = digits.parse_digits(10) else return false
  @headings_by_number.has(number) and ends_with_words(before, "chapter ")
}

fn ends_with_words(text: Str, words: Str) -> Bool {
  before = text.strip_suffix(words) else return false
  before.is_empty() or before.ends_with(" ") or before.ends_with("*")
}

fn Names.at_start_of(self, text: Str) -> Text? {
  for title in @titles {
    if text.strip_prefix(title.key) is some(rest) and is_word_end(rest) { return title.heading }
  }

  (number, rest) = try split_numbered(text)
  if is_word_end(rest) { @headings_by_number.get(number) } else { none }
}

// Splits "chapter 3", "chap. 3" or "ch3" into its number and what follows.
fn split_numbered(text: Str) -> (Int, Str)? { split_digits(try after_chapter_word(text)) }

// Returns the text from its number on, if it begins like "chapter 3", "chap. 3" or "ch3".
fn after_chapter_word(text: Str) -> Str? {
  after_word =
    try (text.strip_prefix("chapter") else text.strip_prefix("chap") else text.strip_prefix("ch"))
  rest = after_word.trim_prefix(".").trim_start()
  if (try rest.get(0)).is_digit() { rest } else { none }
}

fn split_digits(text: Str) -> (Int, Str)? {
  (digits, rest) = unicode.split_prefix_where(text, c => c.is_digit())
  (try digits.parse_digits(10), rest)
}

// Names have the same key if they differ only in case, in leading zeros, or in the word before
// their number.
pub fn spelling_key(name: Str) -> Text {
  folded = unicode.fold_full(name)
  var key = "", rest = after_chapter_word(folded) else folded[..]
  while not rest.is_empty() {
    (words, from_number) = unicode.split_prefix_where(rest, c => not c.is_digit())
    (digits, after) = unicode.split_prefix_where(from_number, c => c.is_digit())
    key.add(words)
    key.add(digits.last_bytes(max(digits.size - digits.skip(0, "0"), 1)))
    rest = after
  }

  key
}

// Evens out case, spacing, and the ways to type an accent, a quotation mark or a dash.
fn key_of(text: Str) -> Text {
  var key = ""
  for c in unicode.name_key(unicode.words(text).join(" ")).chars { key.push_char(plain_form(c)) }
  key
}

table plain_form(c: Char) -> Char {
  '‘' or '’' or 'ʼ'       => '\''
  '“' or '”'              => '"'
  '\u{2010}'..='\u{2014}' => '-'
  else                    => c
}

fn is_word_end(rest: Str) -> Bool { not (rest.chars.first() is some(c) and is_in_word(c)) }

pub fn is_in_word(c: Char) -> Bool {
  unicode.is_letter(c)
    or unicode.is_digit(c)
    or unicode.category(c) is :nonspacing_mark | :spacing_mark
}
