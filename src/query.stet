// A copyeditor's query and its answers, and the form in which earlier versions saved it.
import json { Json }
import ./recorded { Recorded }
import ./told { Entry, Told }

// The copyeditor's number for a query. It's unique within its chapter.
pub type Number = Int where it >= 1

// Reads "3", "Q3" or "AQ3", in either case.
pub fn parse_number(text: Str) -> Number? {
  lower = text.lower_ascii()
  digits = lower.strip_prefix("aq") else lower.trim_prefix("q")
  Number.of(try digits.parse_digits(10))
}

pub data Query {
  number: Number,
  location: Text,
  text: Text,
  is_answered: Bool = false,
  answers: List<Recorded> = [],  // in the order recorded
  told: Told = :nothing,
}

pub spec fn Query.keeps_answers(self, earlier: Query) -> Bool {
  @answers.size >= earlier.answers.size
    and every at, answer in earlier.answers { @answers[at].keeps(answer) }
}

pub fn Query.label(self) -> Text { "Q{@number}" }

// Returns the text, after its place in the manuscript if that was given.
pub fn Query.wording(self) -> Text {
  if @location.is_empty() { @text } else { "({@location}) {@text}" }
}

// Returns what the copyeditor should hold, which is nothing while the query is open.
pub fn Query.entry(self) -> Entry? {
  claim (result is not none) == @is_answered
  claim if result is some(entry) {
    entry.location == @location
      and entry.query == @text
      and every answer in @answers { entry.answer.contains(answer.for_sheet()) }
  }

  if not @is_answered { return none }
  var parts = @answers.map(answer => answer.for_sheet())
  if @answers.all(answer => answer.is_set_aside) { parts.push("Closed by the editor.") }
  Entry { location: @location, query: @text, answer: parts.join("\n\n") }
}

pub Query is Json {
  version = 2

  fn upgrade(take old: QueryV1) -> Query {
    claim every answer in result.answers { answer.is_set_aside == not result.is_answered }

    answers = old.answers.map(answer => Recorded {
      reply_id: answer.reply_id,
      text: answer.text,
      is_set_aside: not old.is_answered,
    })

    Query {
      number: old.number,
      location: old.location,
      text: old.text,
      is_answered: old.is_answered,
      answers,
    }
  }
}

// A query as it was saved before `reopen` set answers aside.
data QueryV1 {
  number: Number,
  location: Text,
  text: Text,
  is_answered: Bool = false,
  answers: List<ReceivedV1> = [],
}

pub QueryV1 is Json

data ReceivedV1 is Json { reply_id: Text, text: Text }
