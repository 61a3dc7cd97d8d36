// Hands a sheet to the copyeditor, and keeps the book's record of what she's been told.
import cli
import io
import ./book { Book }
import ./problem { Problem }
import ./sheet

pub fn preview(saved: Book, has_all: Bool) {
  rows = sheet.rows(saved, has_all)
  if rows.is_empty() { return Console.print("Nothing to hand over.") }
  Console.print("{for_terminal(sheet.to_csv(rows))}Dry run: {sheet.totals(rows)}.")
}

// The sheet has the author's text, which mustn't control the editor's terminal.
fn for_terminal(text: Str) -> Text {
  var shown = ""
  for c in text.chars {
    is_safe = c is '\n' | '\r' | '\t' or not c.is_unsafe_to_print()
    shown.push_char(if is_safe { c } else { '\u{fffd}' })
  }

  shown
}

// The sheet and the record can't be saved together. So the record first says that the rows are in
// doubt. Otherwise a crash could leave the copyeditor with an answer that's never withdrawn.
pub fn write(file: cli.File, saved: Book, has_all: Bool) {
  rows = sheet.rows(saved, has_all)
  if rows.is_empty() { return Console.print("Nothing to hand over.") }
  if io.exists(file.path()) { fail io.error(file.path(), :exists) }

  var next = saved
  for edit chapter in next.chapters { chapter.begin_handover() }
  next.save() catch e {
    fail Problem { message: "{file.text()} wasn't written: {e}" }
  }

  // Without the byte order mark, a spreadsheet may not take it for UTF-8.
  io.save_new(file.path(), "\u{feff}{sheet.to_csv(rows)}") catch e {
    // If this fails too, the rows stay in doubt, which is safe.
    if is_surely_unwritten(file, e) {
      saved.save() catch _ {}
    }

    fail e
  }

  for edit chapter in next.chapters { chapter.finish_handover() }
  next.save() catch e {
    fail Problem { message: "{file.text()} was written, but the next sheet may repeat it: {e}" }
  }

  Console.print("Handed over: {sheet.totals(rows)}.")
}

// A save may fail once the file has its name.
fn is_surely_unwritten(file: cli.File, failure: io.Error) -> Bool {
  failure.reason is :exists or not (io.exists(file.path()) catch _ { true })
}
