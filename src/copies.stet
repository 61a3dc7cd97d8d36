// Finds the copies of queries in a reply. A copy is a query's "[Q1]", perhaps "New:", and its whole
// wording, ending at a line's end.
import ./outline { Outline, Wording }
import ./query { Number }
import ./written { Copied, Written }

// The reply is to the chapter at `own`.
pub fn mark(edit lines: [Written], book: Outline, own: Int) {
  if not lines.any(line => line.text.has('[')) { return }
  letters = Letters(lines)
  var free = 0  // the first line below the copies so far, since a query may mention another
  for marker in letters.markers {
    if marker.start.line < free { continue }
    wordings = book.wordings.get(marker.number) else continue
    matches = wordings.filter_map(wording => letters.compare(lines, marker, wording))
    longest = matches.max_by(found => (found.last_line, found.wording.letters.size)) else continue

    // One wording may be just the start of another, and then they aren't alike.
    is_own = matches.any(
      found => found.wording.chapter == own and found.wording.letters == longest.wording.letters
    )
    other = if is_own { none } else { matches.first_where(found => found.wording.chapter != own) }
    lines[marker.start.line].place = :start(Copied {
      number: marker.number,
      column: marker.start.column,
      other_chapter: other.map(found => book.headings[found.wording.chapter]),
    })

    free = longest.last_line + 1
    for edit line in lines[marker.start.line + 1..free] { line.place = :inside }
  }
}

// A reply's letters and digits, run together so that its wrapping doesn't matter.
data Letters { text: Text = "", line_ends: List<Int> = [], markers: List<Marker> = [] }

// A "[Q1]", which may begin a copy.
data Marker { number: Number, start: Bracket, end: Bracket }

data Bracket {
  line: Int,
  column: Int,
  offset: Int,  // how much of the letters' text comes before it
}

fn Letters.new(lines: [Written]) -> Letters {
  var letters = Letters {}
  var open: Bracket? = none
  for at, line in lines {
    var done = 0
    for column, byte in line.text.bytes {
      if byte is not '[' | ']' { continue }
      letters.text.add(outline.letters_of(line.text[done..column]))
      done = column
      bracket = Bracket { line: at, column, offset: letters.text.size }
      if byte == '[' {
        open = bracket
      } else if open.take() is some(start)
          and number_in(letters.text[start.offset..]) is some(number) {
        letters.markers.push(Marker { number, start, end: bracket })
      }
    }

    letters.text.add(outline.letters_of(line.text[done..]))
    letters.line_ends.push(letters.text.size)
  }

  letters
}

fn number_in(label: Str) -> Number? {
  Number.of(try (try label.strip_prefix("q")).parse_digits(10))
}

data Match { wording: read Wording, last_line: Int }

fn Letters.compare(self, lines: [Written], marker: Marker, wording: Wording) -> Match? {
  from wording

  for word in ["", "new"] {
    after_word = @text[marker.end.offset..].strip_prefix(word) else continue
    rest = after_word.strip_prefix(wording.letters) else continue
    end = @text.size - rest.size
    last_line = max(@line_ends.partition_point(line_end => line_end < end), marker.end.line)
    if @line_ends[last_line] == end
        and not is_broken_into(lines[marker.start.line..last_line + 1]) {
      return Match { wording, last_line }
    }
  }

  none
}

// Whether a quotation is followed by a paragraph of the author's, which can't be its wrapped end.
fn is_broken_into(lines: [Written]) -> Bool {
  if not lines[0].is_quoted() { return false }
  for at in 1..lines.size {
    if lines[at].is_unquoted() and lines[at - 1].content().is_empty() { return true }
  }

  false
}
