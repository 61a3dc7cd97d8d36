// The editor's summary of what's still open.
import unicode
import ./book { Book }
import ./chapter { Chapter }

pub fn describe(book: Book) -> Text {
  total = book.chapters.sum(chapter => chapter.queries.size)
  open = book.chapters.sum(chapter => chapter.open_queries().size)
  var text = ""
  for chapter in book.chapters { text.add(describe_chapter(chapter)) }
  text + "Open: {open} of {total.with_noun("query", "queries")}.\n"
}

fn describe_chapter(chapter: Chapter) -> Text {
  open = chapter.open_queries()
  rows: List<List<Text>> = open.map(query => ["  {query.label()}", query.wording()])
  "{chapter.heading()}: {open.size} of {chapter.queries.size} open\n{unicode.format_table(rows, [])}\n"
}
