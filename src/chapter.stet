// One chapter's queries and its thread of messages, with the rules for changing them.
import json { Json }
import time
import ./cadence { Cadence }
import ./query { Number, Query }
import ./recorded { Recorded }
import ./rereading { Given, Received, Taken }
import ./told { Told }

// A message that the chaser sent.
pub data Message is Json {
  id: Text,  // its Message-ID, without the angle brackets
  subject: Text,
  sent_on: time.Date,
  listed: List<Number>,
  // False if the mail server may have taken the message, but never said so. It still counts as
  // sent.
  is_confirmed: Bool = false,
}

pub type Chapter {
  pub readonly name: Text,
  pub readonly queries: List<Query> = [],
  pub readonly messages: List<Message> = [],     // the original, and then each reminder
  pub readonly replies_read: Set<Text> = Set(),  // the Message-IDs of the author's replies
}
  // No two queries share a number, so an answer to one can't leave its twin open.
  claim every at in 1..@queries.size { @queries[at - 1].number < @queries[at].number }

  // Only an answer, or the editor, closes a query.
  claim every method except [take_answer, mark_by_hand] {
    every query in @queries {
      if query.is_answered {
        (old @queries).any(was => was.number == query.number and was.is_answered)
      }
    }
  }

  // Only the editor reopens one.
  claim every method except [mark_by_hand] {
    every was in old @queries {
      if was.is_answered { @has_answered(was.number) }
    }
  }

  // No query or answer is ever removed, and a query that's been sent keeps its wording.
  claim every method { @keeps_queries(old self) }

  // Only a handover changes what the copyeditor is known to hold.
  claim every method except [begin_handover, finish_handover] {
    every was in old @queries {
      any query in @queries { query.number == was.number and query.told == was.told }
    }
  }

  claim every method except [begin_handover, finish_handover] {
    every query in @queries {
      query.told is :nothing or (old @queries).any(was => was.number == query.number)
    }
  }

  // A reply counts as read only once it's been noted.
  claim every method except [note_reply] { identical(@replies_read, old @replies_read) }

pub Chapter is Json

pub spec fn Chapter.has_answered(self, number: Int) -> Bool {
  any query in @queries { query.number == number and query.is_answered }
}

pub spec fn Chapter.keeps_queries(self, earlier: Chapter) -> Bool {
  every was in earlier.queries {
    any query in @queries {
      query.number == was.number
        and query.keeps_answers(was)
        and if (any message in earlier.messages { message.listed.has(was.number) }) {
          query.location == was.location and query.text == was.text
        }
    }
  }
}

// The earlier messages are all there as they were, so the original is still the first.
pub spec fn Chapter.keeps_messages(self, earlier: Chapter) -> Bool {
  @messages.size >= earlier.messages.size
    and every at, message in earlier.messages { @messages[at] == message }
}

pub spec fn Chapter.only_adds_answers(self, earlier: Chapter) -> Bool {
  @name == earlier.name
    and @messages == earlier.messages
    and @queries.size == earlier.queries.size
    and every at, was in earlier.queries {
      @queries[at].number == was.number
        and @queries[at].location == was.location
        and @queries[at].text == was.text
        and @queries[at].keeps_answers(was)
        and if was.is_answered { @queries[at].is_answered }
    }
}

pub spec fn Chapter.only_changes_told(self, earlier: Chapter) -> Bool {
  @name == earlier.name
    and @messages == earlier.messages
    and @queries.size == earlier.queries.size
    and every at, was in earlier.queries {
      @queries[at] == Query { ..was, told: @queries[at].told }
    }
}

pub fn Chapter.new(name: Str) -> Chapter { Chapter { name } }

// Returns "Chapter 3" for a numbered chapter, and just the name for one such as "Preface".
pub fn Chapter.heading(self) -> Text {
  if @name.parse_digits(10) is none { @name } else { "Chapter {@name}" }
}

pub fn Chapter.open_queries(self) -> List<Query> { @queries.filter(query => not query.is_answered) }

// Returns how many messages have listed the query.
pub fn Chapter.times_sent(self, number: Number) -> Int {
  @messages.count(message => message.listed.has(number))
}

// Returns how many times the author has been reminded of the query, after first being asked.
pub fn Chapter.times_chased(self, number: Number) -> Int { max(@times_sent(number) - 1, 0) }

pub fn Chapter.has_open_query(self) -> Bool { @queries.any(query => not query.is_answered) }

pub fn Chapter.is_first_message_due(self) -> Bool { @messages.is_empty() and @has_open_query() }

// Returns the days between the last two messages, or none if there's been no reminder.
fn Chapter.previous_gap(self) -> Int? {
  count = @messages.size
  if count < 2 { return none }
  time.days_between(@messages[count - 2].sent_on, @messages[count - 1].sent_on)
}

// Returns 0 or less if a reminder is due, and none if the chapter isn't being chased.
pub fn Chapter.days_until_reminder(self, cadence: Cadence, today: time.Date) -> Int? {
  last = try @messages.last()
  if not @has_open_query() { return none }
  cadence.next_gap(@messages.size - 1, @previous_gap()) - time.days_between(last.sent_on, today)
}

pub fn Chapter.is_reminder_due(self, cadence: Cadence, today: time.Date) -> Bool {
  claim if result {
    @messages.size > 0 and @may_be_sent(cadence.floor_days, today)
  }

  // The first reminder comes after the first gap.
  claim if @messages is [original] and (any query in @queries { not query.is_answered }) {
    result == (today.day_number() - original.sent_on.day_number() >= cadence.first_gap_days)
  }

  // The author waits less than last time, unless the floor doesn't allow that.
  claim if @messages.size >= 2 and (any query in @queries { not query.is_answered }) {
    spec last = @messages[@messages.size - 1].sent_on.day_number()
    spec waited_before = last - @messages[@messages.size - 2].sent_on.day_number()
    if today.day_number() - last >= max(waited_before - 1, cadence.floor_days) { result }
  }

  @days_until_reminder(cadence, today) is some(days) and days <= 0
}

// Why a reminder can't go out today, even if the editor asks for one.
pub type Obstacle = nothing_open | not_sent | too_soon(days_left: Int)

// A nudge doesn't wait for the reminder to fall due, but it does wait for the floor.
pub fn Chapter.obstacle_to_nudge(self, cadence: Cadence, today: time.Date) -> Obstacle? {
  claim (result is none) == (@messages.size > 0 and @may_be_sent(cadence.floor_days, today))

  if not @has_open_query() { return :nothing_open }
  last = @messages.last() else return :not_sent
  days_left = cadence.floor_days - time.days_between(last.sent_on, today)
  if days_left > 0 { :too_soon(days_left) } else { none }
}

// The chapter has an open query, and the floor has passed since its last message, if it has one.
pub spec fn Chapter.may_be_sent(self, floor_days: Int, today: time.Date) -> Bool {
  (any query in @queries { not query.is_answered })
    and if @messages.last() is some(last) {
      today.day_number() - last.sent_on.day_number() >= floor_days
    }
}

pub fn Chapter.record(edit self, take message: Message) { @messages.push(message) }

pub fn Chapter.confirm_last_message(edit self) {
  require not @messages.is_empty()

  @messages[@messages.size - 1].is_confirmed = true
}

// Forgets a message that was recorded, and that the mail server then refused.
pub fn Chapter.withdraw_last_message(edit self) { _ = @messages.pop() }

pub type Loaded = added | corrected | unchanged | already_sent

// Adds a query, or corrects the one that has its number. One that's been sent can't change, or an
// answer to the old wording would close the new.
pub fn Chapter.load_query(edit self, number: Number, location: Str, text: Str) -> Loaded {
  at = @queries.find_where(query => query.number == number) else {
    place = @queries.find_where(query => query.number > number) else @queries.size
    @queries.insert(place, Query { number, location, text })
    return :added
  }

  was_sent = @times_sent(number) > 0
  edit query = @queries[at]
  if query.location == location and query.text == text { return :unchanged }
  if was_sent { return :already_sent }
  query.location = location
  query.text = text
  :corrected
}

// Returns true at a reply's first reading, and at every reading of one that has no Message-ID.
pub fn Chapter.note_reply(edit self, id: Str) -> Bool {
  claim result == (id.is_empty() or not (old @replies_read).has(id))
  claim every known in @replies_read { known == id or (old @replies_read).has(known) }

  id.is_empty() or @replies_read.add(id)
}

// Takes an answer from a reply that refers to the messages in `refers_to`. The query has to have
// been asked by then, or a mistyped number in an old reply would close a query that's loaded later.
pub fn Chapter.take_answer(
  edit self,
  refers_to: [Text],
  number: Number,
  answer: Received,
  edit given: Given,
) -> Taken {
  // A reply counts only if it refers to a message that the chaser sent.
  claim if not (any message in @messages { refers_to.has(message.id) }) { result is :not_asked }

  // An answer to a query that such a message listed is never turned away.
  claim if (any message in @messages { refers_to.has(message.id) and message.listed.has(number) })
      and (any query in old @queries { query.number == number }) {
    result is not :not_asked
  }

  // The query was asked in the message that's referred to, or in an earlier one.
  claim if result is :answered {
    any at, message in @messages {
      refers_to.has(message.id) and any asked in 0..=at { @messages[asked].listed.has(number) }
    }
  }

  // Only an answer from a reply that's been read before is passed over as old. The same answer
  // never counts twice, or it would undo a `reopen`.
  claim if result is :seen_before {
    any query in @queries {
      query.number == number and query.answers.any(earlier => earlier.reply_id == answer.reply_id)
    }
  }

  claim if result is :answered {
    every at, was in old @queries {
      if was.number == number {
        not was.answers.any(earlier => answer.begins_like(earlier))
          and @queries[at].answers.last() is some(added)
          and @queries[at].answers == was.answers + [added]
          and answer.begins_like(added)
          and added.whole == answer.whole
          and added.is_set_aside
            == was.answers.any(earlier => earlier.is_set_aside and earlier.is_from(answer.reply_id))
      }
    }
  }

  // A longer reading takes the place of the shorter, and is news only if that stands.
  claim if result is :lengthened {
    every at, was in old @queries {
      if was.number == number {
        any index, earlier in was.answers {
          answer.is_longer_reading_of(earlier)
            and earlier.text != answer.text
            and not earlier.is_set_aside
            and answer.begins_like(@queries[at].answers[index])
            and @queries[at].answers[index].whole == answer.whole
        }
      }
    }
  }

  // No reply closes a query a second time, however its text has come to be read.
  claim every at, was in old @queries {
    if not answer.reply_id.is_empty()
        and (any earlier in was.answers { earlier.reply_id == answer.reply_id }) {
      @queries[at].is_answered == was.is_answered
    }
  }

  claim if result is :not_asked { identical(self, old self) }

  // Filling in an old answer adds no new one, and closes nothing.
  claim if result is :seen_before | :lengthened {
    every at, was in old @queries {
      @queries[at].is_answered == was.is_answered and @queries[at].answers.size == was.answers.size
    }
  }

  // It closes the query that it names, and touches no other.
  claim if result is :answered {
    any query in @queries { query.number == number and query.is_answered }
  }

  claim @only_adds_answers(old self)
  claim every at, query in old @queries { query.number == number or @queries[at] == query }

  referred = @messages.find_last_where(message => refers_to.has(message.id)) else return :not_asked
  if not @messages[..referred + 1].any(message => message.listed.has(number)) { return :not_asked }
  edit query = @queries.first_where(query => query.number == number) else return :not_asked
  rereading.record(edit query, answer, edit given)
}

// What the editor may say of a query. All but `reopen` close it.
pub type Mark = close | answer(Text) | reopen

// Marks a query on the editor's word, and returns false if the chapter has no such query.
pub fn Chapter.mark_by_hand(edit self, number: Number, mark: Mark) -> Bool {
  claim result == (any query in old @queries { query.number == number })
  claim if result { @has_answered(number) == (mark is not :reopen) }
  claim @queries.size == (old @queries).size
  claim every at, query in old @queries { query.number == number or @queries[at] == query }

  // Reopening sets aside all the answers so far. The editor's answer is the last, and stands.
  claim every at, was in old @queries {
    if was.number == number {
      match mark {
        :close => @queries[at].answers == was.answers
        :answer(text) => @queries[at].answers.last() is some(last)
          and last.reply_id is none
          and last.whole == text
          and not last.is_set_aside
          and @queries[at].answers
            == if was.answers.last() == last { was.answers } else { was.answers + [last] }
        :reopen => every answer in @queries[at].answers { answer.is_set_aside }
      }
    }
  }

  edit query = @queries.first_where(query => query.number == number) else return false
  match mark {
    :close => {}
    :answer(text) => {
      answer = Recorded.from_editor(text)
      if query.answers.last() != answer { query.answers.push(answer) }
    }
    :reopen =>
      query.answers = query.answers.map(answer => Recorded { ..answer, is_set_aside: true })
  }

  query.is_answered = mark is not :reopen
  true
}

pub fn Chapter.begin_handover(edit self) {
  claim @only_changes_told(old self)
  claim every at, was in old @queries { @queries[at].told == was.told.while_telling(was.entry()) }

  for edit query in @queries { query.told = query.told.while_telling(query.entry()) }
}

pub fn Chapter.finish_handover(edit self) {
  claim @only_changes_told(old self)
  claim every at, was in old @queries { @queries[at].told == Told.of(was.entry()) }

  for edit query in @queries { query.told = Told.of(query.entry()) }
}
