// Finds the answers in the plain text of a reply.
//
// A missed answer costs the author one more reminder, but a false one loses a query. So where the
// text could be read either way, it isn't an answer.
import unicode
import ./chapter { Number }
import ./chapter_names { Names }

pub data Answer { number: Number, text: Text }

pub data Found {
  answers: List<Answer> = [],
  // The heading of the first chapter that the author turned to, if a labeled answer came after
  // that.
  passed_over_for: Text? = none,
}

// An answer is a paragraph in the author's own words. Either it begins with a label such as "Q3:",
// or it's been written into the quoted message, below that query.
//
// The author turns to one of the `other_chapters` by naming it outside an answer. Its queries have
// the same numbers, so no label counts after that.
pub fn find(text: Str, other_chapters: [Text] = []) -> Found {
  pick_answers(split_into_blocks(text, other_chapters))
}

fn pick_answers(blocks: [Block]) -> Found {
  // Each answer was written below its quoted query, or was labeled before any turn.
  claim every answer in result.answers {
    any at in 0..blocks.size { taken_answer(blocks, at) == answer.number }
  }

  // None of those is missed.
  claim every at in 0..blocks.size {
    if taken_answer(blocks, at) is some(number) { result.has_answer_to(number) }
  }

  // If a labeled answer is passed over, the first turn is reported, and otherwise nothing is.
  claim (result.passed_over_for is not none)
    == (any at in 0..blocks.size { is_passed_over(blocks, at) })
  claim if result.passed_over_for is not none {
    any at, block in blocks {
      turns(blocks, at)
        and not is_after_turn(blocks, at)
        and block.first_named == result.passed_over_for
    }
  }

  // What's quoted below another chapter's heading may be that chapter's message.
  first_heading = blocks.find_where(block => block.kind is :heading) else blocks.size
  var found = Found {}
  var turned_to: Text? = none
  for at, block in blocks {
    invariant (turned_to is not none) == is_after_turn(blocks, at)
    invariant if turned_to is not none {
      any first in 0..at {
        turns(blocks, first)
          and not is_after_turn(blocks, first)
          and blocks[first].first_named == turned_to
      }
    }

    invariant found.passed_over_for is none or found.passed_over_for == turned_to
    invariant (found.passed_over_for is not none)
      == (any done in 0..at { is_passed_over(blocks, done) })
    invariant every answer in found.answers {
      any done in 0..at { taken_answer(blocks, done) == answer.number }
    }

    invariant every done in 0..at {
      if taken_answer(blocks, done) is some(number) { found.has_answer_to(number) }
    }

    answered = match block.kind {
      :labeled(number) => some(number)
      :unlabeled => query_above(blocks[..first_heading], at)
      :quoted_query(_) | :other_quote | :turn | :heading => none
    }

    prove answered == answered_query(blocks, at)
    number = answered else {
      if turned_to is none { turned_to = block.first_named }
      continue
    }

    if block.words.is_empty() { continue }
    if block.kind is :labeled(_) and turned_to is not none {
      found.passed_over_for = turned_to
    } else {
      found.answers.push(Answer { number, text: block.words.join(" ") })
    }
  }

  found
}

// The query that the block is meant to answer, in whichever chapter.
spec fn answered_query(blocks: [Block], at: Int) -> Number? {
  kind = (try blocks.get(at)).kind
  if kind is :labeled(number) { return number }
  :quoted_query(number) = (try blocks.get(at - 1)).kind else return none
  is_inside_quote = any below in at + 1..blocks.size {
    blocks[below].kind is :quoted_query(_) | :other_quote
      and (every between in at + 1..below { blocks[between].kind is not :labeled(_) })
      and (every above in 0..below { blocks[above].kind is not :heading })
  }

  if kind is :unlabeled and is_inside_quote { number } else { none }
}

// The author names another chapter here, outside any answer.
spec fn turns(blocks: [Block], at: Int) -> Bool {
  blocks.get(at) is some(block)
    and block.first_named is not none
    and answered_query(blocks, at) is none
}

spec fn is_after_turn(blocks: [Block], at: Int) -> Bool {
  any earlier in 0..at { turns(blocks, earlier) }
}

spec fn is_passed_over(blocks: [Block], at: Int) -> Bool {
  blocks.get(at) is some(block)
    and block.kind is :labeled(_)
    and not block.words.is_empty()
    and is_after_turn(blocks, at)
}

spec fn taken_answer(blocks: [Block], at: Int) -> Number? {
  if (try blocks.get(at)).words.is_empty() or is_passed_over(blocks, at) { return none }
  answered_query(blocks, at)
}

spec fn Found.has_answer_to(self, number: Int) -> Bool {
  any answer in @answers { answer.number == number }
}

// A paragraph, or the part of one that's of a single kind.
data Block {
  kind: Kind,
  words: List<Str> = [],
  first_named: Text? = none,  // the first other chapter that's named in a line without a ">"
}

type Kind =
  | labeled(Number)
  | unlabeled
  | quoted_query(Number)
  | other_quote
  | turn     // Its first line begins with another chapter's name.
  | heading  // Its first line ends with another chapter's heading, or is a divider that names one.

// Returns the query that an unlabeled block was written under. The quotation has to go on below it,
// or it might be a closing remark about the whole message.
fn query_above(blocks: [Block], at: Int) -> Number? {
  :quoted_query(number) = (try blocks.get(at - 1)).kind else return none
  for block in blocks[at + 1..] {
    match block.kind {
      :quoted_query(_) | :other_quote => return number
      :labeled(_) => return none
      :unlabeled | :turn | :heading => {}
    }
  }

  none
}

fn split_into_blocks(text: Str, other_chapters: [Text]) -> List<Block> {
  names = Names(other_chapters)
  endings = other_chapters.map(heading => " {unicode.lower(heading)}")
  var blocks = List<Block>()
  var open: Kind? = none  // the kind of the last block, until a blank line ends it
  for raw_line in text.lines() {
    line = unicode.trim(raw_line)
    content = unicode.trim_where(line, c => c == '>' or c.is_space())
    mention = if line.starts_with(">") { none } else { names.first_in(line) }
    if ends_own_words(line) or (is_divider(line) and mention is none) { break }

    if content.is_empty() {
      open = none
      continue
    }

    is_in_quote = open is some(:quoted_query(_) | :other_quote)
    if line.starts_with(">") {
      if entry_number(content) is some(number) {
        open = :quoted_query(number)
        blocks.push(Block { kind: :quoted_query(number) })
      } else if not is_in_quote {
        open = :other_quote
        blocks.push(Block { kind: :other_quote })
      }

      continue
    }

    begins_with_name = mention?.begins_line else false
    if not begins_with_name
        and split_label(line) is some((number, rest))
        and may_label(open, blocks, number) {
      open = :labeled(number)
      blocks.push(Block { kind: :labeled(number), words: unicode.words(rest) })
      continue
    }

    if mention is not none and (is_divider(line) or ends_with_heading(line, endings)) {
      open = :heading
      blocks.push(Block { kind: :heading })
    } else if begins_with_name and not is_in_quote {
      open = :turn
      blocks.push(Block { kind: :turn })
    } else if open is none {
      open = :unlabeled
      blocks.push(Block { kind: :unlabeled })
    }

    // Directly below a quoted line, this may be its end, which was wrapped without a ">".
    edit block = blocks[blocks.size - 1]
    block.words.append(unicode.words(line))
    if block.first_named is none { block.first_named = mention?.heading }
  }

  blocks
}

// In the middle of a quoted query, another query's label is likelier to be part of its wording,
// unless the author has just turned to another chapter.
fn may_label(open: Kind?, blocks: [Block], number: Number) -> Bool {
  some(:quoted_query(quoted)) = open else return true
  quoted == number or blocks[blocks.size - 1].first_named is not none
}

// Reads the "[Q3]" that begins a query in the chaser's own messages.
fn entry_number(line: Str) -> Number? {
  (digits, some(_)) = (try line.strip_prefix("[Q")).cut(']') else return none
  Number.of(try digits.parse_digits(10))
}

// Splits "Q3: yes", "AQ3. yes", "q3) yes" or "Q3 - yes" into its number and what follows.
fn split_label(line: Str) -> (Number, Str)? {
  (label, after) = unicode.split_prefix_where(line, c => unicode.is_letter(c) or c.is_digit())
  if label.parse_digits(10) is not none { return none }  // The author's own list may differ.
  number = try chapter.parse_number(label)
  if unicode.trim(after).strip_prefix(":") is some(rest) { return (number, rest) }

  // The spaces tell these from "Q3.1" and "Q3-5".
  for mark in [". ", ") ", " - ", " – ", " — "] {
    if after.strip_prefix(mark) is some(rest) { return (number, rest) }
  }

  none
}

// Recognizes "Chapter 2" and "And for chapter 2:". Each heading is in lower case, after a space.
fn ends_with_heading(line: Str, headings: [Text]) -> Bool {
  bare = " {unicode.lower(unicode.trim_where(line, c => c is ':' | '*' | ' '))}"
  headings.any(heading => bare.ends_with(heading))
}

// Recognizes "-----Original Message-----", and the author's own "----- Chapter 2 -----".
fn is_divider(line: Str) -> Bool {
  line.starts_with("-----") and line.chars.any(c => unicode.is_letter(c))
}

const from_in_other_words: List<Text> = ["from", "von", "de", "da", "van", "fra", "från", "od"]

// Whether a signature begins here, or an earlier message that's been copied without ">" marks, as
// Outlook does.
fn ends_own_words(line: Str) -> Bool {
  if line == "--" or entry_number(line) is not none { return true }
  (name, some(_)) = line.cut(':') else return false
  from_in_other_words.has(unicode.lower(unicode.trim_where(name, c => c == '*' or c.is_space())))
}
