// What the copyeditor has been told about a query, and what she needs to be told next.
import json { Json }

// What a row says about a closed query. Where it's optional, none stands for an open query, or for
// her holding no answer.
pub data Entry is Json { location: Text, query: Text, answer: Text }

// The last two are left by a handover that was cut off, whose sheet she may or may not have.
pub type Told =
  | nothing
  | entry(Entry)
  | some_entry  // She holds an answer, but it isn't known which.
  | unknown

pub Told is Json

// Whether the copyeditor may hold `held`, for all that the record knows.
pub spec fn Told.allows(self, held: Entry?) -> Bool {
  match self {
    :nothing => held is none
    :entry(entry) => held == entry
    :some_entry => held is not none
    :unknown => true
  }
}

// It allows all that `earlier` does.
pub spec fn Told.covers(self, earlier: Told) -> Bool {
  every held: Entry? {
    if earlier.allows(held) { @allows(held) }
  }
}

pub fn Told.of(take held: Entry?) -> Told {
  claim every other: Entry? { result.allows(other) == (other == old held) }

  if held is some(entry) { :entry(entry) } else { :nothing }
}

// Returns what's known while a sheet that brings her up to `now` may or may not have been written.
pub fn Told.while_telling(self, now: Entry?) -> Told {
  claim result.covers(self) and result.allows(now)

  // If the sheet isn't written, the next one has the same row.
  claim result.state(now) == @state(now)

  match @state(now) {
    :new | :withdrawn => :unknown
    :revised => :some_entry
    :unchanged | :open => self
  }
}

pub type State = new | revised | withdrawn | unchanged | open

pub fn State.is_news(self) -> Bool { self is :new | :revised | :withdrawn }

// Returns the state of a query whose entry is `now`.
pub fn Told.state(self, now: Entry?) -> State {
  // Whatever she really holds, she's never left with a wrong answer or without a right one.
  claim every held: Entry? {
    if @allows(held) {
      match result {
        :new => now is not none
        :revised => now is not none and held is not none
        :withdrawn => now is none
        :unchanged | :open => held == now
      }
    }
  }

  // Unless a handover was cut off, she isn't told what she knows, or to give up what she never had.
  claim if self is :nothing {
    result == if now is none { State.open } else { State.new }
  }

  claim if self is :entry(held) {
    result is not :new | :open and (result is :unchanged) == (now == held)
  }

  entry = now else return if self is :nothing { :open } else { :withdrawn }
  match self {
    :nothing | :unknown => :new
    :entry(held) if held == entry => :unchanged
    :entry(_) | :some_entry => :revised
  }
}
