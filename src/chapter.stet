// One chapter's queries, and the rules for changing them.
import json { Json }

// The copyeditor's number for a query. It's unique within its chapter.
pub type Number = Int where it >= 1

// Reads "3", "Q3" or "AQ3", in either case.
pub fn parse_number(text: Str) -> Number? {
  lower = text.lower_ascii()
  digits = lower.strip_prefix("aq") else lower.trim_prefix("q")
  Number.of(try digits.parse_digits(10))
}

pub data Query is Json { number: Number, location: Text, text: Text, is_answered: Bool = false }

pub fn Query.label(self) -> Text { "Q{@number}" }

// Returns the text, after its place in the manuscript if that was given.
pub fn Query.wording(self) -> Text {
  if @location.is_empty() { @text } else { "({@location}) {@text}" }
}

pub type Chapter { pub readonly name: Text, pub readonly queries: List<Query> = [] }

pub Chapter is Json

pub fn Chapter.new(name: Str) -> Chapter { Chapter { name } }

// Returns "Chapter 3" for a numbered chapter, and just the name for one such as "Preface".
pub fn Chapter.heading(self) -> Text {
  if @name.parse_digits(10) is none { @name } else { "Chapter {@name}" }
}

pub fn Chapter.open_queries(self) -> List<Query> { @queries.filter(query => not query.is_answered) }

pub type Loaded = added | corrected | unchanged

// Adds a query, or corrects the one that has its number.
pub fn Chapter.load_query(edit self, number: Number, location: Str, text: Str) -> Loaded {
  at = @queries.find_where(query => query.number == number) else {
    place = @queries.count(query => query.number < number)
    @queries.insert(place, Query { number, location, text })
    return :added
  }

  edit query = @queries[at]
  if query.location == location and query.text == text { return :unchanged }
  query.location = location
  query.text = text
  :corrected
}
