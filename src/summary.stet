// The editor's summary of what's still open, and how often it's been chased.
import time
import unicode
import ./book { Book }
import ./cadence { Cadence }
import ./chapter { Chapter }
import ./query { Query }

// With `shows_answered`, it also has the queries that are answered, and the chapters that are done.
pub fn describe(book: Book, cadence: Cadence, today: time.Date, shows_answered: Bool) -> Text {
  var text = ""
  for chapter in book.chapters {
    shown = if shows_answered { chapter.queries } else { chapter.open_queries() }
    if shown.is_empty() { continue }
    open = chapter.open_queries().size
    text.add("{chapter.heading()}: {open} of {chapter.queries.size} open. ")
    text.add("{progress(chapter, cadence, today)}\n")
    text.add(unicode.format_table(shown.flat_map(query => rows(chapter, query)), []))
    text.add("\n")
  }

  text + totals(book)
}

fn progress(chapter: Chapter, cadence: Cadence, today: time.Date) -> Text {
  last = chapter.messages.last() else return "Not sent yet."
  doubt = if last.is_confirmed { "" } else { ", but the mail server didn't confirm it" }
  next = match chapter.days_until_reminder(cadence, today) {
    none => "Done."
    some(days) if days <= 0 => "A reminder is due."
    some(days) => "Next reminder in {days.with_noun("day", "days")}."
  }

  "Last sent {last.sent_on}{doubt}. {next}"
}

fn rows(chapter: Chapter, query: Query) -> List<List<Text>> {
  state = if query.is_answered { "answered" } else { "open" }
  chased = if chapter.times_sent(query.number) == 0 {
    "not sent"
  } else {
    "chased {chapter.times_chased(query.number).with_noun("time", "times")}"
  }

  var lines: List<List<Text>> = [["  {query.label()}", state, chased, query.wording()]]
  for answer in query.answers {
    lines.push([
      "",
      "",
      "",
      "{if answer.is_editors() { "Editor" } else { "Reply" }}: {answer.text}",
    ])
  }

  lines
}

fn totals(book: Book) -> Text {
  queries = book.chapters.sum(chapter => chapter.queries.size).with_noun("query", "queries")
  chapters = book.chapters.size.with_noun("chapter", "chapters")
  open_queries = book.chapters.sum(chapter => chapter.open_queries().size)
  open_chapters = book.chapters.count(chapter => chapter.has_open_query())
  "Open: {open_queries.with_commas()} of {queries}, in {open_chapters} of {chapters}."
}
