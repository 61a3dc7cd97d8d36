// Tells which query the author is answering when she writes below a quoted one. That's seldom in
// doubt, unless her mail program has run several together on one line, or dropped a ">".
import ./query { Number }
import ./reply_lines { Line }
import ./written { Place, Written }

// A quoted line that counts as one query's.
pub data Quoted {
  number: Number,
  is_run_in: Bool = false,     // Its copy begins in mid-line, perhaps after another query.
  is_displaced: Bool = false,  // A copy of another follows with no ">", so it's not the last asked.
}

pub fn classify(given: Written) -> Line {
  match given.place {
    // A copy ends its line, so it's what an answer below is about, whatever the line begins with.
    :start(copied) => {
      if copied.other_chapter is some(heading) { return :foreign_query(heading) }
      is_run_in = marker_number(given.content()) != copied.number
      :quoted_query(Quoted { number: copied.number, is_run_in })
    }
    // A query may mention another, and a wrap may put that at the start of a line.
    :inside => :other_quote
    :outside => {
      number = marker_number(given.content()) else return :other_quote
      :quoted_query(Quoted { number })
    }
  }
}

// Reads the "[Q3]" that begins a query in the chaser's own messages.
pub fn marker_number(line: Str) -> Number? {
  (digits, some(_)) = (try line.strip_prefix("[Q")).cut(']') else return none
  Number.of(try digits.parse_digits(10))
}

// Whether a label counts in this query's own paragraph. Another query's is likelier to be part of
// the wording, unless the queries have been run together and this one's copy has ended.
pub fn Quoted.allows_label(self, label: Number, place: Place) -> Bool {
  label == @number or (@is_run_in and place is not :inside)
}

// An unlabeled answer below a displaced query may be meant for the other, so it closes neither.
pub fn mark_displaced(edit lines: [Line]) {
  for at in 0..lines.size {
    :quoted_query(quoted) = lines[at] else continue
    if has_other_copy(lines[at + 1..], quoted.number) {
      lines[at] = :quoted_query(Quoted { ..quoted, is_displaced: true })
    }
  }
}

// Searches the rest of a quoted query's paragraph, and the line on which an answer would begin.
fn has_other_copy(below: [Line], number: Number) -> Bool {
  var is_after_blank = false
  for line in below {
    if line is :blank {
      is_after_blank = true
      continue
    }

    if line is :unquoted(own) and own.place is :start(copied) and not copied.is_own(number) {
      return true
    }

    if is_after_blank or line is :quoted_query(_) | :foreign_query(_) { break }
  }

  false
}
