// An answer as the book keeps it.
import json { Json }
import unicode

pub data Recorded is Json {
  reply_id: Text?,  // none if the editor gave it
  text: Text,  // its short form, which for a reply is the first paragraph, on one line
  whole: Text? = none,  // An old record lacks this, until the reply is read again.
  is_set_aside: Bool = false,  // Otherwise it stands.
}

pub fn Recorded.from_editor(whole: Str) -> Recorded {
  parts = unicode.split_where(whole, c => c is '\n' | '\r' | '\t')
  Recorded { reply_id: none, text: parts.filter(part => not part.is_empty()).join(" "), whole }
}

pub fn Recorded.is_editors(self) -> Bool { @reply_id is none }

// Returns the answer as the copyeditor is given it.
pub fn Recorded.for_sheet(self) -> Text {
  claim result.ends_with(@whole else @text)
  claim result.starts_with("Set aside: ") == @is_set_aside

  standing = if @is_editors() { "Editor" } else { "Author" }
  "{if @is_set_aside { "Set aside" } else { standing }}: {@whole else @text}"
}

// A reply with no Message-ID can only be recognized by its text.
pub fn Recorded.is_from(self, reply_id: Str) -> Bool {
  not reply_id.is_empty() and @reply_id == reply_id
}

// It's the earlier answer, perhaps with more at its end. What's set aside stays so.
pub spec fn Recorded.keeps(self, earlier: Recorded) -> Bool {
  @reply_id == earlier.reply_id
    and @text.starts_with(earlier.text)
    and (@text == earlier.text or (@reply_id is some(id) and not id.is_empty()))
    and (@is_set_aside or not earlier.is_set_aside)
    and if earlier.whole is some(was) { @whole is some(whole) and whole.starts_with(was) }
}
