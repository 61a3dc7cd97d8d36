// What the copyeditor has been told about a query, and what she needs to be told next.
import json { Json }

// What a row says about a closed query. Where it's optional, none stands for an open query, or for
// her holding no answer.
pub data Entry is Json { location: Text, query: Text, answer: Text }

pub type Told = nothing | entry(Entry)

pub Told is Json

pub fn Told.of(take held: Entry?) -> Told {
  if held is some(entry) { :entry(entry) } else { :nothing }
}

pub type State = new | revised | withdrawn | unchanged | open

pub fn State.is_news(self) -> Bool { self is :new | :revised | :withdrawn }

// Returns the state of a query whose entry is `now`.
pub fn Told.state(self, now: Entry?) -> State {
  match (self, now) {
    (:nothing, none) => :open
    (:nothing, some(_)) => :new
    (:entry(_), none) => :withdrawn
    (:entry(held), some(entry)) => if held == entry { :unchanged } else { :revised }
  }
}
