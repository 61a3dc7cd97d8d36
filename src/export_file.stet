// Reads the whole messages in an exported mailbox, which may have been cut short.
import io
import extra/mbox

const separator = "From "

pub type Export { source: Source, reader: mbox.Reader }

// The file, and what's known of the part that's been read.
data Source {
  file: io.Reader,
  size: Int = 0,
  start: List<u8> = [],  // as many of its first bytes as `separator` has
  has_line_break: Bool = false,
  is_in_line: Bool = false,
  is_at_end: Bool = false,
}

pub fn Export.new(path: Path) -> Export {
  Export { source: Source { file: io.reader(path) }, reader: mbox.Reader.new() }
}

// Leaves out the last message if the file stops in mid-line.
pub fn Export.next(edit self) -> mbox.Message? {
  found = @reader.next(() => @source.next()) catch mbox.FormatError(e) {
    if @source.is_part_of_first_separator() { return none }
    fail e
  }

  // The reader takes a bare "From " for another message, but it may be a sentence of this one's.
  is_last = @source.size - @reader.offset() <= separator.size
  if is_last and @is_cut_short() { none } else { found }
}

// This is known once `next` has returned none.
pub fn Export.is_cut_short(self) -> Bool { @source.is_at_end and @source.is_in_line }

fn Source.next(edit self) -> List<u8>? {
  chunk = @file.next() else {
    @is_at_end = true
    return none
  }

  @size += chunk.size
  @start.extend(chunk.first_items(separator.size - @start.size))
  @has_line_break = @has_line_break or chunk.has('\n')
  if chunk.last() is some(byte) { @is_in_line = byte != '\n' }
  chunk
}

fn Source.is_part_of_first_separator(self) -> Bool {
  @is_at_end and not @has_line_break and separator.bytes.starts_with(@start)
}
