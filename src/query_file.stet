// Reads the copyeditor's queries from CSV.
import csv
import unicode
import ./problem { Problem }
import ./query { Number }

pub data Row { chapter: Text, number: Number, location: Text, text: Text }

// Fails at the first mistake, so that a file is loaded whole or not at all.
pub fn parse(file: [u8]) -> List<Row> {
  text = file.utf8() else fail Problem { message: "it isn't UTF-8. Save it as \"CSV UTF-8\"" }
  read_rows(text) catch csv.ParseError(e) { fail Problem { message: "{e}" } }
}

fn read_rows(text: Str) -> List<Row> {
  var reader = csv.named_reader(text, csv.guess_separator(text))
  reader.rename_columns(name => name.trim().lower_ascii())
  for column in ["chapter", "number", "query"] {
    if not reader.names.has(column) {
      fail Problem { message: "the first line has no column called {column}" }
    }
  }

  var rows = List<Row>(), seen = Set<(Text, Int)>()
  while reader.next() {
    // Spreadsheets write a row of empty cells for a blank one.
    if reader.row.all(cell => cell.is_blank()) { continue }
    row = current_row(reader)
    if seen.has((row.chapter, row.number)) {
      fail mistake(reader, "chapter {row.chapter} has query {row.number} twice")
    }

    seen.add((row.chapter, row.number))
    rows.push(row)
  }

  rows
}

fn current_row(reader: csv.Reader) -> Row {
  name = cell(reader, "chapter")
  text = cell(reader, "query")
  if name.is_empty() { fail mistake(reader, "the chapter is blank") }
  if text.is_empty() { fail mistake(reader, "the query is blank") }
  number = query.parse_number(cell(reader, "number"))
    else fail mistake(reader, "the number has to be 1 or more, written as 3, Q3 or AQ3")
  Row { chapter: name, number, location: cell(reader, "location"), text }
}

// Returns the cell on one line, with single spaces. It's empty if the file has no such column.
fn cell(reader: csv.Reader, column: Str) -> Text {
  text = reader.get(column) else ""
  words = unicode.split_where(text, c => c is '\u{0}'..=' ' | '\u{7f}' or c.is_space())
  words.filter(word => not word.is_empty()).join(" ")
}

fn mistake(reader: csv.Reader, what: Str) -> Problem {
  Problem { message: "line {reader.line}: {what}" }
}
