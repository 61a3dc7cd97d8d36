// Hands a sheet to the copyeditor, and keeps the book's record of what she's been told.
import cli
import io
import ./book { Book }
import ./sheet

pub fn preview(saved: Book, has_all: Bool) {
  rows = sheet.rows(saved, has_all)
  if rows.is_empty() { return Console.print("Nothing to hand over.") }
  Console.print("{for_terminal(sheet.to_csv(rows))}Dry run: {sheet.totals(rows)}.")
}

// The sheet has the author's text, which mustn't control the editor's terminal.
fn for_terminal(text: Str) -> Text {
  var shown = ""
  for c in text.chars {
    is_safe = c is '\n' | '\r' | '\t' or not c.is_unsafe_to_print()
    shown.push_char(if is_safe { c } else { '\u{fffd}' })
  }

  shown
}

pub fn write(file: cli.File, edit saved: Book, has_all: Bool) {
  rows = sheet.rows(saved, has_all)
  if rows.is_empty() { return Console.print("Nothing to hand over.") }

  // Without the byte order mark, a spreadsheet may not take it for UTF-8.
  io.save_new(file.path(), "\u{feff}{sheet.to_csv(rows)}")
  for edit chapter in saved.chapters { chapter.finish_handover() }
  saved.save()
  Console.print("Handed over: {sheet.totals(rows)}.")
}
