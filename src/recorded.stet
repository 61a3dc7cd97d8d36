// An answer as the book keeps it, and how that changes when its reply is read again.
import json { Json }
import unicode

// An answer that's just been read, and the Message-ID of its reply, which may be empty.
pub data Received { reply_id: Text, text: Text, whole: Text }

pub data Recorded is Json {
  reply_id: Text?,  // none if the editor gave it
  text: Text,  // its short form, which for a reply is the first paragraph, on one line
  whole: Text? = none,  // An old record lacks this, until the reply is read again.
  is_set_aside: Bool = false,  // Otherwise it stands.
}

pub fn Recorded.from_editor(whole: Str) -> Recorded {
  parts = unicode.split_where(whole, c => c is '\n' | '\r' | '\t')
  Recorded { reply_id: none, text: parts.filter(part => not part.is_empty()).join(" "), whole }
}

pub fn Recorded.is_editors(self) -> Bool { @reply_id is none }

// Returns the answer as the copyeditor is given it.
pub fn Recorded.for_sheet(self) -> Text {
  claim result.ends_with(@whole else @text)
  claim result.starts_with("Set aside: ") == @is_set_aside

  standing = if @is_editors() { "Editor" } else { "Author" }
  "{if @is_set_aside { "Set aside" } else { standing }}: {@whole else @text}"
}

pub fn Recorded.is_same(self, answer: Received) -> Bool {
  @reply_id == answer.reply_id and @text == answer.text
}

// A reply with no Message-ID can only be recognized by its text.
pub fn Recorded.is_from(self, reply_id: Str) -> Bool {
  not reply_id.is_empty() and @reply_id == reply_id
}

// A saved answer may run on into a line that has since come to be read as a turn to another
// chapter. The same reply then gives just its first words, which are nothing new.
pub fn Recorded.runs_on_from(self, answer: Received) -> Bool {
  @is_from(answer.reply_id) and @text.starts_with("{answer.text} ")
}

// Whether this is what an export that was cut short would have left of the reading.
pub fn Recorded.is_start_of(self, reading: Received) -> Bool {
  @is_from(reading.reply_id)
    and reading.text.starts_with(@text)
    and reading.whole.starts_with(@whole else "")
}

// Whether the reading is what such an export would have left of this.
pub fn Recorded.starts_with(self, reading: Received) -> Bool {
  @is_from(reading.reply_id)
    and @text.starts_with(reading.text)
    and (@whole else reading.whole).starts_with(reading.whole)
}

// Adds what another reading of this answer has. That may have less, if an export was cut short, or
// something else, if the author began two answers alike.
pub fn Recorded.fill_in(edit self, reading: Received) {
  claim @keeps(old self) and @is_set_aside == old @is_set_aside
  claim if @is_same(reading) { @whole is some(whole) and whole.contains(reading.whole) }
  claim if @text != old @text { @is_same(reading) and @whole == reading.whole }

  if @is_start_of(reading) {
    @text = reading.text
    @whole = reading.whole
  } else if @whole is some(kept) {
    if reading.whole.starts_with(kept) {
      @whole = reading.whole
    } else if not kept.contains(reading.whole) {
      @whole = append(kept, reading)
    }
  } else if @text == reading.text or unicode.words(reading.whole).join(" ").starts_with(@text) {
    @whole = reading.whole
  }
}

// `kept` may already end with the reading's first paragraphs, from an export that was cut short.
fn append(kept: Str, reading: Received) -> Text {
  claim result.starts_with(kept) and result.ends_with(reading.whole)

  for at in 0..=kept.size - reading.text.size {
    if kept.bytes[..at].ends_with("\n\n") and reading.whole.starts_with(kept[at..]) {
      return kept[..at] + reading.whole
    }
  }

  "{kept}\n\n{reading.whole}"
}

// It's the earlier answer, perhaps with more at its end. What's set aside stays so.
pub spec fn Recorded.keeps(self, earlier: Recorded) -> Bool {
  @reply_id == earlier.reply_id
    and @text.starts_with(earlier.text)
    and (@text == earlier.text or (@reply_id is some(id) and not id.is_empty()))
    and (@is_set_aside or not earlier.is_set_aside)
    and if earlier.whole is some(was) { @whole is some(whole) and whole.starts_with(was) }
}
