// The terms that the claims in answers.stet use: first for blocks, then for lines, and last to tie
// the two together.
part of answers

// The query that the block is meant to answer, in whichever chapter.
spec fn answered_query(blocks: [Block], at: Int) -> Number? {
  kind = (try blocks.get(at)).kind
  if kind is :labeled(number) { return number }
  :quoted_query(quoted) = (try blocks.get(at - 1)).kind else return none
  is_inside_quote = any below in at + 1..blocks.size {
    blocks[below].kind is :quoted_query(_) | :other_quote
      and (every between in at + 1..below { blocks[between].kind is not :labeled(_) })
      and (every above in 0..below { blocks[above].kind is not :heading | :foreign_query })
  }

  if kind is :unlabeled and is_inside_quote and not quoted.is_displaced {
    quoted.number
  } else {
    none
  }
}

// The author names another chapter here, outside any answer.
spec fn turns(blocks: [Block], at: Int) -> Bool {
  blocks.get(at) is some(block)
    and block.first_named is not none
    and answered_query(blocks, at) is none
}

spec fn is_after_turn(blocks: [Block], at: Int) -> Bool {
  any earlier in 0..at { turns(blocks, earlier) }
}

spec fn is_passed_over(blocks: [Block], at: Int, author: Str) -> Bool {
  blocks.get(at) is some(block)
    and block.kind is :labeled(_)
    and block.says_something(author)
    and is_after_turn(blocks, at)
}

spec fn taken_answer(blocks: [Block], at: Int, author: Str) -> Number? {
  if not (try blocks.get(at)).says_something(author) or is_passed_over(blocks, at, author) {
    return none
  }

  answered_query(blocks, at)
}

spec fn Found.has_answer_to(self, number: Int) -> Bool {
  any answer in @answers { answer.number == number }
}

spec fn label_at(lines: [Line], at: Int) -> Number? {
  :unquoted(own) = try lines.get(at) else return none
  (try own.label).0
}

spec fn is_below_quoted_query(lines: [Line], at: Int) -> Bool {
  any above in 0..at { lines.get(above) is some(:quoted_query(_)) }
}

spec fn is_below_foreign_query(lines: [Line], at: Int) -> Bool {
  any above in 0..at { lines.get(above) is some(:foreign_query(_)) }
}

// The line quotes the query, and the author breaks into the quotation before the next one.
spec fn is_written_below(lines: [Line], at: Int, number: Int) -> Bool {
  some(:quoted_query(quoted)) = lines.get(at) else return false
  quoted.number == number and any own in at + 1..lines.size {
    lines[own] is :unquoted(_)
      and not is_below_foreign_query(lines, own)
      and (every between in at + 1..own { lines[between] is not :quoted_query(_) })
      and any below in own + 1..lines.size { lines[below] is :quoted_query(_) | :other_quote }
  }
}

// The line has a label and some words, and can't be the wrapped end of a quoted query.
spec fn is_plain_answer(lines: [Line], at: Int) -> Bool {
  some(:unquoted(own)) = lines.get(at) else return false
  some((_, rest)) = own.label else return false
  not unicode.words(rest).is_empty()
    and (lines.get(at - 1) is some(:blank) or not is_below_quoted_query(lines, at))
}

// The line names another chapter, and can't be part of an answer. Either it's a heading or begins
// with the name, or it has no label above it in its paragraph, and no quoted query above it at all.
spec fn is_plain_turn(lines: [Line], at: Int) -> Bool {
  some(:unquoted(own)) = lines.get(at) else return false
  mention = own.mention else return false
  own.label is none
    and (own.is_heading
      or mention.begins_line
      or (not is_below_quoted_query(lines, at) and every above in 0..at {
        if label_at(lines, above) is not none { not is_one_paragraph(lines, above, at) }
      }))
}

spec fn is_one_paragraph(lines: [Line], start: Int, end: Int) -> Bool {
  every at in start..end { lines.get(at) is some(:unquoted(_)) }
}

spec fn is_below_plain_turn(lines: [Line], at: Int) -> Bool {
  any above in 0..at { is_plain_turn(lines, above) }
}

// The block turns, whatever comes below it.
spec fn always_turns(blocks: [Block], at: Int) -> Bool {
  block = blocks.get(at) else return false
  block.first_named is not none and match block.kind {
    :labeled(_) => false
    :unlabeled => blocks.get(at - 1)?.kind is not some(:quoted_query(_))
    else => true
  }
}

spec fn begins_at_its_line(block: Block, lines: [Line]) -> Bool {
  match block.kind {
    :labeled(number) => label_at(lines, block.start) == number
    :quoted_query(quoted) =>
      lines.get(block.start) is some(:quoted_query(first)) and first == quoted
    :foreign_query => lines.get(block.start) is some(:foreign_query(_))
    :other_quote => lines.get(block.start) is some(:other_quote)
    :unlabeled | :turn | :heading => lines.get(block.start) is some(:unquoted(_))
  }
}

// The blocks are in the order of the lines before `end`, and have each of their quoted queries,
// foreign or not, and their plain turns and plain answers.
spec fn covers(blocks: [Block], lines: [Line], end: Int) -> Bool {
  (every block in blocks { 0 <= block.start < end and begins_at_its_line(block, lines) })
    and (every later in 0..blocks.size {
      every earlier in 0..later { blocks[earlier].start < blocks[later].start }
    })
    and (every at in 0..end {
      if lines.get(at) is some(:quoted_query(_)) {
        any block in blocks { block.start == at }
      }
    })
    and (every at in 0..end {
      if lines.get(at) is some(:foreign_query(_)) {
        any block in blocks { block.start == at and block.kind is :foreign_query }
      }
    })
    and (every at in 0..end {
      if is_plain_turn(lines, at) {
        any index, block in blocks { block.start <= at and always_turns(blocks, index) }
      }
    })
    and (every at in 0..end {
      if is_plain_answer(lines, at) {
        any block in blocks {
          block.start == at
            and block.kind is :labeled(_)
            and not block.words.is_empty()
            and block.is_on_label_line
        }
      }
    })
}
