// The sheet that's handed to the copyeditor.
import ./book { Book }
import ./query { Number, Query }
import ./told { Entry, State }

pub data Row {
  chapter: Text,
  number: Number,
  location: Text,
  query: Text,
  state: State,
  answer: Text,
}

// With `has_all`, a query gets a row even if there's no news of it.
pub fn rows(book: Book, has_all: Bool) -> List<Row> {
  // No news is left out.
  claim every chapter in book.chapters {
    every query in chapter.queries {
      if has_all or query.told.state(query.entry()) is :new | :revised | :withdrawn {
        result.has(row(chapter.name, query))
      }
    }
  }

  every_row =
    book.chapters.flat_map(chapter => chapter.queries.map(query => row(chapter.name, query)))
  every_row.filter(row => has_all or row.state.is_news())
}

fn row(name: Str, query: Query) -> Row {
  claim result.chapter == name and result.number == query.number
  claim result.state == query.told.state(query.entry())
  claim if query.is_answered {
    query.entry() == Entry { location: result.location, query: result.query, answer: result.answer }
  } else {
    result.answer.is_empty()
  }

  entry = query.entry()
  Row {
    chapter: name,
    number: query.number,
    location: query.location,
    query: query.text,
    state: query.told.state(entry),
    answer: entry?.answer else "",
  }
}

// Without the byte order mark, a spreadsheet may not take it for UTF-8.
pub fn to_file(rows: [Row]) -> Text { "\u{feff}{to_csv(rows)}" }

pub fn to_csv(rows: [Row]) -> Text {
  var text = "chapter,number,location,query,state,answer\n"
  for row in rows {
    text.add("{field(row.chapter)},{row.number},{field(row.location)},{field(row.query)},")
    text.add("{row.state.name},{field(row.answer)}\n")
  }

  text
}

// The csv library would also quote a field that begins with a byte order mark.
fn field(text: Str) -> Text {
  needs_quotes = text.bytes.any(byte => byte is ',' | '"' | '\n' | '\r')
  if needs_quotes { "\"{text.replace("\"", "\"\"")}\"" } else { text }
}

pub fn totals(rows: [Row]) -> Text {
  states = [State.new, :revised, :withdrawn]
  states.map(state => "{rows.count(row => row.state == state)} {state.name}").join(", ")
}
