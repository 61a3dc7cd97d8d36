// Says what each line of a reply is.
import unicode
import ./chapter_names { Mention, Names }
import ./own_words
import ./query { Number }
import ./quotation { Quoted }
import ./written { Place, Written }

pub type Line =
  | blank
  | quoted_query(Quoted)
  | foreign_query(heading: Text)  // A quoted copy of another chapter's query begins here.
  | other_quote
  | unquoted(Unquoted)

pub data Unquoted {
  text: Str,
  joints: [Int],          // where a space in the text stands for a line break
  label: (Number, Str)?,  // the query that it's labeled with, and what follows the label
  mention: Mention?,      // the first other chapter that it names
  is_heading: Bool,       // It ends with another chapter's heading, or is a divider that names one.
  place: Place,
}

pub fn Unquoted.begins_with_name(self) -> Bool { @mention?.begins_line else false }

// Stops where the author's own words end.
pub fn read(reply: [Written], names: Names) -> List<Line> {
  from reply

  var lines = List<Line>()
  texts = reply.map(given => given.text[..])
  for at, given in reply {
    line = classify(given, names)
    :unquoted(own) = line else {
      lines.push(line)
      continue
    }

    match own_words.role_of(own, texts, at) {
      :own => lines.push(line)
      :introduction => lines.push(:other_quote)
      :last_own => {
        lines.push(line)
        break
      }
      :past_end => break
    }
  }

  quotation.mark_displaced(edit lines)
  lines
}

fn classify(given: Written, names: Names) -> Line {
  from given

  // A quoted line never has a label, and any other keeps the chapter that it names.
  claim if result is :unquoted(own) {
    not given.text.starts_with(">") and own.mention == names.first_in(given.text)
  }

  // A line that begins with another chapter's name has no label either.
  claim if result is :unquoted(own) and own.mention?.begins_line == true { own.label is none }

  if given.content().is_empty() { return :blank }
  if given.is_quoted() { return quotation.classify(given) }

  line = given.text[..]
  mention = names.first_in(line)
  label = if mention?.begins_line == true { none } else { split_label(line) }
  is_heading = mention is not none and (own_words.is_divider(line) or names.ends_with_heading(line))
  place = given.place
  :unquoted(Unquoted { text: line, joints: given.joints, label, mention, is_heading, place })
}

// Splits "Q3: yes", "AQ3. yes", "q3) yes" or "Q3 - yes" into its number and what follows. A mail
// program writes a bold label between stars, which may end before its mark or after it.
fn split_label(line: Str) -> (Number, Str)? {
  (stars, plain) = unicode.split_prefix_where(line, c => c == '*')
  (label, after) = unicode.split_prefix_where(plain, c => unicode.is_letter(c) or c.is_digit())
  number = try label_number(label)
  rest = try after_mark(after.trim_prefix(stars), stars)
  (number, unicode.trim(rest).trim_prefix(stars))
}

// Reads "Q3" or "AQ3", but not a bare number, since the author's own list may differ.
pub fn label_number(word: Str) -> Number? {
  if word.parse_digits(10) is none { query.parse_number(word) } else { none }
}

fn after_mark(text: Str, stars: Str) -> Str? {
  from text

  if unicode.trim(text).strip_prefix(":") is some(rest) { return rest }

  // The spaces tell these from "Q3.1" and "Q3-5".
  for mark in [".", ")", " -", " –", " —"] {
    if text.strip_prefix(mark) is some(rest) and rest.trim_prefix(stars).starts_with(" ") {
      return rest
    }
  }

  none
}

// Such a label, as in "Q3. Yes", could also be the end of a sentence.
pub fn has_label_without_colon(line: Str) -> Bool {
  split_label(line) is some((_, rest)) and not line.trim_suffix(rest).has(':')
}
