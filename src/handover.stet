// Hands a sheet to the copyeditor, and keeps the book's record of what she's been told.
import cli
import io
import ./book { Book }
import ./problem { Problem }
import ./sheet
import ./told { Told }

pub fn preview(saved: Book, has_all: Bool) {
  rows = sheet.rows(saved, has_all)
  if rows.is_empty() { return Console.print("Nothing to hand over.") }
  Console.print("{for_terminal(sheet.to_csv(rows))}Dry run: {sheet.totals(rows)}.")
}

// The sheet has the author's text, which mustn't control the editor's terminal.
fn for_terminal(text: Str) -> Text {
  var shown = ""
  for c in text.chars {
    is_safe = c is '\n' | '\r' | '\t' or not c.is_unsafe_to_print()
    shown.push_char(if is_safe { c } else { '\u{fffd}' })
  }

  shown
}

// The sheet and the record can't be saved together. So the record first says that the rows are in
// doubt. Otherwise a crash could leave the copyeditor with an answer that's never withdrawn.
pub fn write(file: cli.File, saved: Book, has_all: Bool) {
  // The sheet has the book's rows, and is written only once the record allows for it.
  claim before io.save_new(_, bytes, _) {
    last Book.save(latest) returned _
      and allows_sheet(latest, saved)
      and bytes == sheet.to_file(sheet.rows(saved, has_all)).bytes
  }

  // The record never rules out that she holds what she did before, until the sheet is written.
  claim before Book.save(book) { io.save_new returned _ or allows_no_sheet(book, saved) }

  // Nor does it rule out that she has the sheet, if that may have been written.
  claim before Book.save(book) {
    allows_sheet(book, saved) or (is_surely_unwritten returned true and book == saved)
  }

  claim if succeeds and not sheet.rows(saved, has_all).is_empty() {
    last Book.save(latest) returned _ and is_up_to_date(latest) and io.save_new returned _
  }

  rows = sheet.rows(saved, has_all)
  if rows.is_empty() { return Console.print("Nothing to hand over.") }
  if io.exists(file.path()) { fail io.error(file.path(), :exists) }

  var next = saved
  for edit chapter in next.chapters { chapter.begin_handover() }
  next.save() catch e {
    fail Problem { message: "{file.text()} wasn't written: {e}" }
  }

  io.save_new(file.path(), sheet.to_file(rows)) catch e {
    // If this fails too, the rows stay in doubt, which is safe.
    if is_surely_unwritten(file, e) {
      saved.save() catch _ {}
    }

    fail e
  }

  for edit chapter in next.chapters { chapter.finish_handover() }
  next.save() catch e {
    fail Problem { message: "{file.text()} was written, but the next sheet may repeat it: {e}" }
  }

  Console.print("Handed over: {sheet.totals(rows)}.")
}

spec fn allows_sheet(book: Book, earlier: Book) -> Bool {
  every at, chapter in earlier.chapters {
    every index, was in chapter.queries { told_at(book, at, index)?.allows(was.entry()) == true }
  }
}

spec fn allows_no_sheet(book: Book, earlier: Book) -> Bool {
  every at, chapter in earlier.chapters {
    every index, was in chapter.queries { told_at(book, at, index)?.covers(was.told) == true }
  }
}

spec fn told_at(book: Book, at: Int, index: Int) -> Told? {
  (try (try book.chapters.get(at)).queries.get(index)).told
}

spec fn is_up_to_date(book: Book) -> Bool {
  every chapter in book.chapters {
    every query in chapter.queries { query.told.state(query.entry()) is :unchanged | :open }
  }
}

// A save may fail once the file has its name.
fn is_surely_unwritten(file: cli.File, failure: io.Error) -> Bool {
  claim if result {
    failure.reason is :exists or io.exists(file.path()) returned false
  }

  failure.reason is :exists or not (io.exists(file.path()) catch _ { true })
}
