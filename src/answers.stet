// Finds the answers in the plain text of a reply.
//
// A missed answer costs the author one more reminder, but a false one loses a query. So where the
// text could be read either way, it isn't an answer.
import unicode
import ./chapter { Number }

pub data Answer { number: Number, text: Text }

// An answer is a paragraph in the author's own words. Either it begins with a label such as "Q3:",
// or it's been written into the quoted message, below that query. Reading stops where the author
// turns to one of the `other_chapters`, whose queries have the same numbers.
pub fn find(text: Str, other_chapters: [Text] = []) -> List<Answer> {
  blocks = split_into_blocks(text, other_chapters.map(heading => " {unicode.lower(heading)}"))
  var answers = List<Answer>()
  for at, block in blocks {
    number = match block.kind {
      :labeled(number) => number
      :unlabeled => query_above(blocks, at) else continue
      :quoted_query(_) | :other_quote => continue
    }

    if not block.words.is_empty() { answers.push(Answer { number, text: block.words.join(" ") }) }
  }

  answers
}

// A paragraph, or the part of one that's of a single kind.
data Block { kind: Kind, words: List<Str> }

type Kind = labeled(Number) | unlabeled | quoted_query(Number) | other_quote

// Returns the query that an unlabeled block was written under. The quotation has to go on below it,
// or it might be a closing remark about the whole message.
fn query_above(blocks: [Block], at: Int) -> Number? {
  :quoted_query(number) = (try blocks.get(at - 1)).kind else return none
  for block in blocks[at + 1..] {
    match block.kind {
      :quoted_query(_) | :other_quote => return number
      :labeled(_) => return none
      :unlabeled => {}
    }
  }

  none
}

fn split_into_blocks(text: Str, other_headings: [Text]) -> List<Block> {
  var blocks = List<Block>()
  var open: Kind? = none  // the kind of the last block, until a blank line ends it
  for raw_line in text.lines() {
    line = unicode.trim(raw_line)
    content = unicode.trim_where(line, c => c == '>' or c.is_space())
    if ends_own_words(line) { break }

    if content.is_empty() {
      open = none
    } else if line.starts_with(">") {
      if entry_number(content) is some(number) {
        open = :quoted_query(number)
        blocks.push(Block { kind: :quoted_query(number), words: [] })
      } else if open is not some(:quoted_query(_) | :other_quote) {
        open = :other_quote
        blocks.push(Block { kind: :other_quote, words: [] })
      }
    } else if split_label(line) is some((number, rest)) and may_label(open, number) {
      open = :labeled(number)
      blocks.push(Block { kind: :labeled(number), words: unicode.words(rest) })
    } else if ends_with_heading(line, other_headings) {
      break
    } else if open is none {
      open = :unlabeled
      blocks.push(Block { kind: :unlabeled, words: unicode.words(line) })
    } else {
      // Directly below a quoted line, this may be its end, which was wrapped without a ">".
      blocks[blocks.size - 1].words.append(unicode.words(line))
    }
  }

  blocks
}

// In the middle of a quoted query, another query's label is likelier to be part of its wording.
fn may_label(open: Kind?, number: Number) -> Bool {
  if open is some(:quoted_query(quoted)) { quoted == number } else { true }
}

// Reads the "[Q3]" that begins a query in the chaser's own messages.
fn entry_number(line: Str) -> Number? {
  (digits, some(_)) = (try line.strip_prefix("[Q")).cut(']') else return none
  Number.of(try digits.parse_digits(10))
}

// Splits "Q3: yes", "AQ3. yes", "q3) yes" or "Q3 - yes" into its number and what follows.
fn split_label(line: Str) -> (Number, Str)? {
  (label, after) = unicode.split_prefix_where(line, c => unicode.is_letter(c) or c.is_digit())
  if label.parse_digits(10) is not none { return none }  // The author's own list may differ.
  number = try chapter.parse_number(label)
  if unicode.trim(after).strip_prefix(":") is some(rest) { return (number, rest) }

  // The spaces tell these from "Q3.1" and "Q3-5".
  for mark in [". ", ") ", " - ", " – ", " — "] {
    if after.strip_prefix(mark) is some(rest) { return (number, rest) }
  }

  none
}

// Recognizes "Chapter 2" and "And for chapter 2:". Each heading is in lower case, after a space.
fn ends_with_heading(line: Str, headings: [Text]) -> Bool {
  bare = " {unicode.lower(unicode.trim_where(line, c => c is ':' | '*' | ' '))}"
  headings.any(heading => bare.ends_with(heading))
}

const from_in_other_words: List<Text> = ["from", "von", "de", "da", "van", "fra", "från", "od"]

// Whether a signature begins here, or an earlier message that's been copied without ">" marks, as
// Outlook does.
fn ends_own_words(line: Str) -> Bool {
  if line == "--" or entry_number(line) is not none { return true }
  if line.starts_with("-----") and line.chars.any(c => unicode.is_letter(c)) { return true }
  (name, some(_)) = line.cut(':') else return false
  from_in_other_words.has(unicode.lower(unicode.trim_where(name, c => c == '*' or c.is_space())))
}
