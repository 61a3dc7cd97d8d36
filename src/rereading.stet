// Adds a reply's answer to its query. Each export has the old replies too, so most answers have
// been read before, though perhaps not just as they are now.
import unicode
import ./query { Query }
import ./recorded { Recorded }

// An answer that's just been read, and the Message-ID of its reply, which may be empty.
pub data Received { reply_id: Text, text: Text, whole: Text }

// The answers so far in one reading of one reply: their first paragraphs, by their query's number.
pub data Given { texts: Map<Int, Set<Text>> = Map() }

pub type Taken =
  | answered
  | lengthened  // The first paragraph of a standing answer has grown.
  | seen_before
  | not_asked

pub fn record(edit query: Query, answer: Received, edit given: Given) -> Taken {
  edit given_above = given.texts.get_or_insert(query.number, Set())
  earlier = find_earlier_reading(query, answer, given_above)
  given_above.add(answer.text)
  if earlier is some(at) { return merge(edit query.answers[at], answer) }

  // An answer that an export cut short may have been set aside before all of it was read.
  is_set_aside = query.answers.any(kept => kept.is_set_aside and kept.is_from(answer.reply_id))
  query.answers.push(Recorded {
    reply_id: answer.reply_id,
    text: answer.text,
    whole: answer.whole,
    is_set_aside,
  })

  query.is_answered = true
  :answered
}

// Returns the position of the recorded answer that this one belongs with, or none if it's new.
fn find_earlier_reading(query: Query, answer: Received, given_above: Set<Text>) -> Int? {
  // It's the same answer again, or a second one that begins with the same paragraph.
  if query.answers.find_where(kept => answer.begins_like(kept)) is some(at) { return at }

  // The recorded one runs on into a line that has since come to be read as a turn.
  if query.answers.find_where(kept => answer.is_first_words_of(kept)) is some(at) { return at }

  // An export cut one of them short. But if the reply has just given the recorded one, this is
  // another answer.
  cut = query.answers.find_where(
    kept => (answer.is_longer_reading_of(kept) or answer.is_shorter_reading_of(kept))
      and not given_above.has(kept.text)
  )
  if cut is not none or query.is_answered { return cut }

  // The query has been reopened, so a reply that answered it before has nothing new.
  query.answers.find_last_where(kept => kept.is_from(answer.reply_id))
}

// They have the same first paragraph, and the same Message-ID or lack of one.
pub fn Received.begins_like(self, kept: Recorded) -> Bool {
  kept.reply_id == @reply_id and kept.text == @text
}

fn Received.is_first_words_of(self, kept: Recorded) -> Bool {
  kept.is_from(@reply_id) and kept.text.starts_with("{@text} ")
}

// It has all of the recorded answer, and perhaps more at its end.
pub fn Received.is_longer_reading_of(self, kept: Recorded) -> Bool {
  kept.is_from(@reply_id)
    and @text.starts_with(kept.text)
    and @whole.starts_with(kept.whole else "")
}

// The recorded answer has all of it, and perhaps more at its end.
fn Received.is_shorter_reading_of(self, kept: Recorded) -> Bool {
  kept.is_from(@reply_id)
    and kept.text.starts_with(@text)
    and (kept.whole else @whole).starts_with(@whole)
}

// Adds whatever the reading has that the recorded answer lacks, and takes nothing away.
fn merge(edit kept: Recorded, reading: Received) -> Taken {
  claim kept.keeps(old kept) and kept.is_set_aside == old kept.is_set_aside
  claim if reading.begins_like(kept) { kept.whole is some(whole) and whole.contains(reading.whole) }
  claim if kept.text != old kept.text { reading.begins_like(kept) and kept.whole == reading.whole }

  // Any difference is what an export cut off, or what an old record didn't keep.
  if reading.is_longer_reading_of(kept) {
    is_news = reading.text != kept.text and not kept.is_set_aside
    kept.text = reading.text
    kept.whole = reading.whole
    return if is_news { :lengthened } else { :seen_before }
  }

  match kept.whole {
    // An old record has only a first paragraph, and waits for a reading that has all of that.
    none => if reading.begins_with_words(kept.text) { kept.whole = reading.whole }
    // An export cut it short, and its reply has no Message-ID.
    some(whole) if reading.whole.starts_with(whole) => kept.whole = reading.whole
    // This reading is the shorter one, or has been added before.
    some(whole) if whole.contains(reading.whole) => {}
    // The author began two answers alike, or the query has been reopened.
    some(whole) => kept.whole = append(whole, reading)
  }

  :seen_before
}

// Whether the answer begins with these words, wherever its own first paragraph ends.
fn Received.begins_with_words(self, text: Str) -> Bool {
  @text == text or unicode.words(@whole).join(" ").starts_with(text)
}

// `kept` may already end with the reading's first paragraphs, from an export that was cut short.
fn append(kept: Str, reading: Received) -> Text {
  claim result.starts_with(kept) and result.ends_with(reading.whole)

  for at in 0..=kept.size - reading.text.size {
    if kept.bytes[..at].ends_with("\n\n") and reading.whole.starts_with(kept[at..]) {
      return kept[..at] + reading.whole
    }
  }

  "{kept}\n\n{reading.whole}"
}
