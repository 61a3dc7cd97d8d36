import csv
import ./chapter { Chapter, Mark }

// A book whose queries have had these marks.
fn marked(marks: [List<Mark>]) -> Book {
  var sample = Chapter.new("01")
  for at, given in marks {
    _ = sample.load_query(at + 1, "p. 3", "Why?")
    for mark in given { _ = sample.mark_by_hand(at + 1, mark) }
  }

  Book { chapters: [sample] }
}

test "a closed query has all of its answers, and an open one has none" {
  book = marked([
    [:close],
    [:answer("Soon."), :reopen],
    [:answer("Soon."), :reopen, :close],
    [:answer("Soon."), :reopen, :answer("May."), :answer("Or \"June\".")],
  ])
  expect to_csv(rows(book, has_all: true)) == `
    chapter,number,location,query,state,answer
    01,1,p. 3,Why?,new,Closed by the editor.
    01,2,p. 3,Why?,open,
    01,3,p. 3,Why?,new,"Set aside: Soon.

    Closed by the editor."
    01,4,p. 3,Why?,new,"Set aside: Soon.

    Editor: May.

    Editor: Or ""June""."

    `
  expect rows(book, has_all: false).map(row => row.number) == [1, 3, 4]
  expect totals(rows(book, has_all: true)) == "3 new, 0 revised, 0 withdrawn"
}

test field {
  "\u{feff} =a;\tb' " => "\u{feff} =a;\tb' "
  "a,b"               => "\"a,b\""
  "a\rb"              => "\"a\rb\""
}

test "a CSV reader gets back whatever the rows say" (given: List<Row>) {
  read = csv.rows(to_csv(given), ',')
  expect read.size == given.size + 1
  for at, row in given {
    expect read[at + 1]
      == [row.chapter, "{row.number}", row.location, row.query, row.state.name, row.answer]
  }
}
