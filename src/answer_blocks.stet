// Groups a reply's lines into the blocks from which answers.stet picks the answers.
part of answers

// A paragraph, or the part of one that's of a single kind.
data Block {
  kind: Kind,
  start: Int,  // the position of its first line
  words: List<Str> = [],
  is_on_label_line: Bool = false,  // Its first word is on the same line as its label.
  // the first other chapter that it copies, or names outside a quotation
  first_named: Text? = none,
} where kind is not :foreign_query or first_named is not none

type Kind =
  | labeled(Number)
  | unlabeled
  | quoted_query(Quoted)
  | other_quote
  | turn  // Its first line begins with another chapter's name.
  | heading  // Its first line ends with another chapter's heading, or is a divider that names one.
  | foreign_query  // Its first line begins a quoted copy of another chapter's query.

fn split_into_blocks(lines: [Line]) -> List<Block> {
  claim covers(result, lines, lines.size)

  var blocks = List<Block>()
  var open: Kind? = none  // the kind of the last block, until a blank line ends it
  for at, line in lines {
    invariant covers(blocks, lines, at)
    invariant if open is some(kind) {
      blocks.last() is some(last)
        and last.kind == kind
        and lines.get(at - 1) is not some(:blank)
        and if kind is :labeled(_) { is_one_paragraph(lines, last.start, at) }
    }

    is_in_quote = open is some(:quoted_query(_) | :other_quote)
    match line {
      :blank => open = none
      :quoted_query(quoted) => {
        open = :quoted_query(quoted)
        blocks.push(Block { kind: :quoted_query(quoted), start: at })
      }
      :foreign_query(heading) => {
        open = :foreign_query
        blocks.push(Block { kind: :foreign_query, start: at, first_named: heading })
      }
      :other_quote => if not is_in_quote {
        open = :other_quote
        blocks.push(Block { kind: :other_quote, start: at })
      }
      :unquoted(own) => {
        if own.label is some((number, rest)) and may_label(open, blocks, number, own.place) {
          open = :labeled(number)
          words = unicode.words(rest)
          is_on_label_line = not words.is_empty()
          blocks.push(Block { kind: :labeled(number), start: at, words, is_on_label_line })
          continue
        }

        if own.is_heading {
          open = :heading
          blocks.push(Block { kind: :heading, start: at })
        } else if own.begins_with_name() and not is_in_quote {
          open = :turn
          blocks.push(Block { kind: :turn, start: at })
        } else if open is none {
          open = :unlabeled
          blocks.push(Block { kind: :unlabeled, start: at })
        }

        // Directly below a quoted line, this may be its end, which was wrapped without a ">".
        edit block = blocks[blocks.size - 1]
        block.words.append(unicode.words(own.text))
        if block.first_named is none { block.first_named = own.mention?.heading }
      }
    }
  }

  blocks
}

// A label counts anywhere but in a quoted query's paragraph. There it depends on the query, unless
// the author has just turned to another chapter.
fn may_label(open: Kind?, blocks: [Block], number: Number, place: Place) -> Bool {
  some(:quoted_query(quoted)) = open else return true
  quoted.allows_label(number, place) or blocks[blocks.size - 1].first_named is not none
}
