// Finds the answers in the plain text of a reply.
//
// A missed answer costs the author one more reminder, but a false one loses a query. So where the
// text could be read either way, it isn't an answer.
part answer_blocks, answer_terms

import unicode
import ./chapter_names { Names }
import ./copies
import ./line_breaks
import ./mentions
import ./outline { Outline }
import ./query { Number }
import ./quotation { Quoted }
import ./reply_lines { Line }
import ./signature
import ./whole_answer
import ./written { Place }

pub data Answer {
  number: Number,
  text: Text,  // its first paragraph, on one line
  whole: Text,
  may_be_cut_off: Bool = false,
}

pub data Found {
  answers: List<Answer> = [],
  // The heading of the first chapter that the author turned to, if a labeled answer or another
  // chapter's query came after that.
  passed_over_for: Text? = none,
  concerns: Set<Text> = Set(),   // after such a turn, every other chapter that she names or quotes
  unanswered: Set<Int> = Set(),  // the queries that are mentioned, and that have no answer
}

// An answer begins with a paragraph in the author's own words. Either that has a label such as
// "Q3:", or it's been written into the quoted message, below that query.
//
// The reply is to the chapter at `own`. The author turns to another by naming it outside an answer.
// Its queries have the same numbers, so no label counts after that. Nothing counts below a quoted
// copy of another chapter's query. `author` is her name, by which her signature is known.
pub fn find(text: Str, book: Outline = Outline {}, own: Int = 0, author: Str = "") -> Found {
  claim last find_in_lines returned picked
    and result.answers == picked.answers
    and result.passed_over_for == picked.passed_over_for
  claim last mentions.find returned mentioned and every number in mentioned {
    result.unanswered.has(number) != result.has_answer_to(number)
  }

  names = Names(book.headings, own)
  var lines = written.split(text)
  copies.mark(edit lines, book, own)
  as_typed = line_breaks.remove_misleading(lines, names)
  own_part = reply_lines.read(as_typed, names)
  var found = find_in_lines(own_part, author)
  if found.passed_over_for is not none { found.concerns = chapters_in(own_part, names) }
  answered = Set.of(found.answers.map(answer => Int(answer.number)))
  found.unanswered = mentions.find(lines).difference(answered)
  found
}

fn chapters_in(lines: [Line], names: Names) -> Set<Text> {
  var headings = Set<Text>()
  for line in lines {
    if line is :foreign_query(heading) { headings.add(heading) }
  }

  // A paragraph is searched whole, since a name may be wrapped.
  for paragraph in lines.split_where(line => line is not :unquoted(_)) {
    texts = paragraph.filter_map(line => if line is :unquoted(own) { own.text } else { none })
    for mention in names.all_in(texts.join(" ")) { headings.add(mention.heading) }
  }

  headings
}

fn find_in_lines(lines: [Line], author: Str) -> Found {
  // A query is never closed by a label that the author wrote below a turn to another chapter, or by
  // anything below that chapter's query.
  claim every answer in result.answers {
    any at in 0..lines.size {
      not is_below_foreign_query(lines, at)
        and (is_written_below(lines, at, answer.number)
          or (label_at(lines, at) == answer.number and not is_below_plain_turn(lines, at)))
    }
  }

  // Nor is such an answer dropped in silence.
  claim every at in 0..lines.size {
    if is_plain_answer(lines, at) and is_below_plain_turn(lines, at) {
      result.passed_over_for is not none
    }
  }

  claim if is_below_foreign_query(lines, lines.size) { result.passed_over_for is not none }

  pick_answers(split_into_blocks(lines), lines, author)
}

fn pick_answers(blocks: [Block], lines: [Line], author: Str) -> Found {
  // Each answer was written below its quoted query, or was labeled before any turn.
  claim every answer in result.answers {
    any at in 0..blocks.size { taken_answer(blocks, at, author) == answer.number }
  }

  // None of those is missed.
  claim every at in 0..blocks.size {
    if taken_answer(blocks, at, author) is some(number) { result.has_answer_to(number) }
  }

  // If a labeled answer is passed over, or another chapter's query is quoted, the first turn is
  // reported. Otherwise nothing is.
  claim (result.passed_over_for is not none) == (any at in 0..blocks.size {
    is_passed_over(blocks, at, author) or blocks[at].kind is :foreign_query
  })

  claim if result.passed_over_for is not none {
    any at, block in blocks {
      turns(blocks, at)
        and not is_after_turn(blocks, at)
        and block.first_named == result.passed_over_for
    }
  }

  // What's quoted below another chapter's heading may be that chapter's message.
  first_heading =
    blocks.find_where(block => block.kind is :heading | :foreign_query) else blocks.size
  var found = Found {}
  var turned_to: Text? = none
  for at, block in blocks {
    invariant (turned_to is not none) == is_after_turn(blocks, at)
    invariant if turned_to is not none {
      any first in 0..at {
        turns(blocks, first)
          and not is_after_turn(blocks, first)
          and blocks[first].first_named == turned_to
      }
    }

    answered = match block.kind {
      :labeled(number) => some(number)
      :unlabeled => query_above(blocks[..first_heading], at)
      :quoted_query(_) | :other_quote | :turn | :heading | :foreign_query => none
    }

    prove answered == answered_query(blocks, at)
    number = answered else {
      if turned_to is none { turned_to = block.first_named }
      if block.kind is :foreign_query { found.passed_over_for = turned_to }
      continue
    }

    if not block.says_something(author) { continue }
    if block.kind is :labeled(_) and turned_to is not none {
      found.passed_over_for = turned_to
    } else {
      found.answers.push(answer_at(number, blocks, at, lines))
    }
  }

  found
}

// The author's name on a line of its own is likely to be her signature.
fn Block.says_something(self, author: Str) -> Bool {
  not @words.is_empty() and (@is_on_label_line or not signature.is_only_name(@words, author))
}

// Returns the query that an unlabeled block was written under. The quotation has to go on below it,
// or it might be a closing remark about the whole message.
fn query_above(blocks: [Block], at: Int) -> Number? {
  above = try blocks.get(at - 1)
  :quoted_query(quoted) = above.kind else return none
  if quoted.is_displaced { return none }
  for block in blocks[at + 1..] {
    match block.kind {
      :quoted_query(_) | :other_quote => return quoted.number
      :labeled(_) => return none
      :unlabeled | :turn | :heading | :foreign_query => {}
    }
  }

  none
}

fn answer_at(number: Number, blocks: [Block], at: Int, lines: [Line]) -> Answer {
  whole = whole_answer.gather(lines[blocks[at].start..])
  may_be_cut_off = ends_early(whole, blocks[at + 1..])
  Answer { number, text: blocks[at].words.join(" "), whole, may_be_cut_off }
}

// What a last colon introduces may have been indented, and taken for a quotation. But the colon of
// a turn like "Chapter 2 answers:" introduces the answers that are passed over.
fn ends_early(whole: Str, below: [Block]) -> Bool {
  if not whole.ends_with(":") { return false }
  next = below.find_where(block => block.kind is not :unlabeled | :turn | :heading) else return true
  ends_with_turn = below.get(next - 1)?.first_named is not none
  not (ends_with_turn and below[next].kind is :labeled(_) | :foreign_query)
}
