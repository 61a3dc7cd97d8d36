// What the copyeditor has been told about a query, and what she needs to be told next.
import json { Json }

// What a row says about a closed query. Where it's optional, none stands for an open query, or for
// her holding no answer.
pub data Entry is Json { location: Text, query: Text, answer: Text }

// The last two are left by a handover that was cut off, whose sheet she may or may not have.
pub type Told =
  | nothing
  | entry(Entry)
  | some_entry  // She holds an answer, but it isn't known which.
  | unknown

pub Told is Json

pub fn Told.of(take held: Entry?) -> Told {
  if held is some(entry) { :entry(entry) } else { :nothing }
}

// Returns what's known while a sheet that brings her up to `now` may or may not have been written.
pub fn Told.while_telling(self, now: Entry?) -> Told {
  match @state(now) {
    :new | :withdrawn => :unknown
    :revised => :some_entry
    :unchanged | :open => self
  }
}

pub type State = new | revised | withdrawn | unchanged | open

pub fn State.is_news(self) -> Bool { self is :new | :revised | :withdrawn }

// Returns the state of a query whose entry is `now`.
pub fn Told.state(self, now: Entry?) -> State {
  entry = now else return if self is :nothing { :open } else { :withdrawn }
  match self {
    :nothing | :unknown => :new
    :entry(held) if held == entry => :unchanged
    :entry(_) | :some_entry => :revised
  }
}
