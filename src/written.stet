// A reply's lines as they were written, before anything is made of them.
import unicode
import ./query { Number }

pub data Written {
  text: Text,
  place: Place = :outside,
  joints: List<Int> = [],  // where a space in the text stands for a line break
}

// Where a line is, with respect to the copies of queries in the reply.
pub type Place = outside | start(Copied) | inside

pub data Copied {
  number: Number,
  column: Int,           // where its "[" is in the line
  other_chapter: Text?,  // its chapter's heading, unless that's the reply's own
}

pub fn split(text: Str) -> List<Written> { text.lines().map(line => Written { text: trim(line) }) }

pub fn trim(line: Str) -> Str { unicode.trim_where(line, c => is_unseen(c)) }

// Mail programs leave zero-width characters, even on lines that look empty.
fn is_unseen(c: Char) -> Bool { c.is_space() or unicode.is_default_ignorable(c) }

pub fn Copied.is_own(self, number: Number) -> Bool { @number == number and @other_chapter is none }

pub fn Written.join(edit self, below: Written) {
  if below.place is :start(copied) {
    @place = :start(Copied { ..copied, column: @text.size + 1 + copied.column })
  }

  @joints.push(@text.size)
  @text.add(" {below.text}")
}

pub fn Written.is_quoted(self) -> Bool { @text.starts_with(">") }

pub fn Written.is_unquoted(self) -> Bool { not @text.is_empty() and not @is_quoted() }

// Returns the text without its ">" marks. It's empty if the line is blank.
pub fn Written.content(self) -> Str { unicode.trim_where(@text, c => c == '>' or is_unseen(c)) }
