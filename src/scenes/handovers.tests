// The sheets that `handover` writes add up to the record.
import csv
import server/scenarios { check_concurrent, read_file, run_command, write_file }
import ../main { OneToThree, complaint, output, queries_csv, with_book }
import ./mail { read_mail, reply_to, sent_id }

test "with no rows nothing is written, but --all always has some" with scenarios {
  with_book(() => {
    before = read_file("chaser-data/book.json")
    for rest in ["one.csv", "one.csv --dry-run", "queries.csv", "nowhere/one.csv"] {
      expect output("handover {rest}") == "Nothing to hand over."
    }

    expect read_file("one.csv") is none and read_file("chaser-data/book.json") == before
    expect output("handover one.csv --all") == "Handed over: 0 new, 0 revised, 0 withdrawn."
    expect read_file("one.csv")?.count(",open,\n") == 3
  })
}

test "a dry run, or a file that exists or can't be written, changes nothing" with scenarios {
  file = each("queries.csv", "chaser-data", "chaser-data/book.json", "nowhere/one.csv", "in.mbox/a")
  with_book(() => {
    _ = output("close 1 Q1")
    before = read_file("chaser-data/book.json")
    expect output("handover {file} --dry-run").ends_with("Dry run: 1 new, 0 revised, 0 withdrawn.")
    expect complaint("handover {file}").contains(file)
    expect read_file("chaser-data/book.json") == before and read_file("queries.csv") == queries_csv
  })
}

test "a dry run can't put control characters on the editor's terminal" with scenarios {
  with_book(() => {
    _ = output("send")
    _ = read_mail([reply_to(sent_id(0), "Q1: Yes.\n\na\t\u{1b}[2J")])
    expect output("handover one.csv --dry-run").contains("Yes.\n\na\t\u{fffd}[2J")
    _ = output("handover one.csv")
    expect read_file("one.csv")?.contains("Yes.\n\na\t\u{1b}[2J") == true
  })
}

test "a handover and another command at the same time lose nothing" with scenarios {
  with_book(() => {
    _ = output("close 1 Q1")
    other = each("handover one.csv", "handover two.csv", "reopen 1 Q1", "answer 1 Q1 Yes")
    check_concurrent("handover one.csv", other, reads: ["handover next.csv --all --dry-run"])
  })
}

// Returns the rows that the copyeditor holds once she has read these sheets, without their states.
fn held_after(files: [Text]) -> List<List<Text>> {
  var held = Map<(Text, Text), List<Text>>()
  for file in files {
    sheet = read_file(file) else continue
    for row in csv.rows(sheet, ',')[1..] {
      key = (row[0], row[1])
      if row[4] == "revised" { expect held.has(key) }
      if row[4] is "new" | "revised" { held[key] = row[..4] + [row[5]] }
      if row[4] == "withdrawn" { _ = held.swap_remove(key) }
    }
  }

  held.values().sorted()
}

test "whatever fails in a handover, the next one leaves the copyeditor up to date" with scenarios {
  with_book(() => {
    for query in ["1 Q1", "1 Q2"] { _ = output("close {query}") }
    _ = output("handover one.csv")

    // This makes a row of each kind.
    write_file("more.csv", queries_csv.replace("1978", "1789"))
    for command in ["load more.csv", "reopen 1 Q2", "close Preface Q1"] { _ = output(command) }
    _ = simulate(() => run_command("handover two.csv"))

    // If all that's undone, the book is as it was at the last handover that's sure to have worked.
    is_undone = each(false, true)
    if is_undone {
      for command in ["load queries.csv", "close 1 Q2", "reopen Preface Q1"] { _ = output(command) }
    }

    _ = output("handover three.csv")
    closed = "Closed by the editor."
    expect held_after(["one.csv", "two.csv", "three.csv"])
      == if is_undone {
        [
          ["1", "1", "p. 3", "1987 or 1978?", closed],
          ["1", "2", "", "Is Smyth the Smith of p. 2?", closed],
        ]
      } else {
        [
          ["1", "1", "p. 3", "1987 or 1789?", closed],
          ["Preface", "1", "", "Please supply a date.", closed],
        ]
      }

    expect output("handover four.csv") == "Nothing to hand over."
  })
}

test "a handover to a full disk names its file, and remembers nothing" with scenarios {
  with_book(() => {
    _ = output("close 1 Q1")
    scenarios.set_disk_fault(:full)
    expect complaint("handover one.csv").starts_with("one.csv wasn't written")
    scenarios.set_disk_fault(:ok)
    expect output("handover one.csv") == "Handed over: 1 new, 0 revised, 0 withdrawn."
  })
}

// Each is about Chapter 1's Q1 or Q2, which have been sent, or the Preface's Q1, which hasn't.
type Event =
  | reply(OneToThree)
  | answer(OneToThree, is_yes: Bool)
  | close(OneToThree)
  | reopen(OneToThree)
  | correct(has_location: Bool, is_reworded: Bool)
  | handover(has_all: Bool)

type Events = List<Event> where it.size <= 20

// A query as the ticket on handovers describes it.
data Tracked {
  cells: List<Text>,  // its chapter, number, location and wording
  is_closed: Bool = false,
  answers: List<(Text, Text)> = [],  // how each begins, and the rest of it
  last_row: List<Text> = [],
}

fn Tracked.name(self) -> Text { "{@cells[0]} {@cells[1]}" }

fn Tracked.row(self, state: Str) -> List<Text> {
  var parts = @answers.map(answer => "{answer.0}: {answer.1}")
  if @answers.all(answer => answer.0 == "Set aside") { parts.push("Closed by the editor.") }
  @cells + [copy state, if @is_closed { parts.join("\n\n") } else { "" }]
}

fn Tracked.state(self) -> Text {
  holds_answer = @last_row.get(4) is some(state) and state != "withdrawn"
  if not @is_closed {
    return if holds_answer { "withdrawn" } else { "open" }
  }

  if not holds_answer { return "new" }
  if @row(@last_row[4]) == @last_row { "unchanged" } else { "revised" }
}

fn check_handover(edit queries: List<Tracked>, file: Str, has_all: Bool) {
  var expected = List<List<Text>>()
  for edit query in queries {
    row = query.row(query.state())
    is_news = row[4] is not "open" | "unchanged"
    if is_news or has_all { expected.push(row) }
    if is_news { query.last_row = row }
  }

  printed = output("handover {file}{if has_all { " --all" } else { "" }}")
  if expected.is_empty() {
    expect printed == "Nothing to hand over." and read_file(file) is none
    return
  }

  counts =
    ["new", "revised", "withdrawn"].map(state => "{expected.count(row => row[4] == state)} {state}")
  expect printed == "Handed over: {counts.join(", ")}."
  expect csv.rows(read_file(file) else "", ',')[1..] == expected
}

test "each sheet agrees with a plain model of the answers" (events: Events) with scenarios {
  with_book(() => {
    _ = output("send 1")
    var queries: List<Tracked> = [
      Tracked { cells: ["1", "1", "p. 3", "1987 or 1978?"] },
      Tracked { cells: ["1", "2", "", "Is Smyth the Smith of p. 2?"] },
      Tracked { cells: ["Preface", "1", "", "Please supply a date."] },
    ]
    var mail = List<Text>()
    for at, event in events + [Event.handover(false)] {
      match event {
        :reply(which) => {
          whole = "Use this:\n\n\"Note\",\n{at}"
          mail.push(reply_to(sent_id(0), "Q{which}: {whole}", id: at))
          _ = read_mail(mail)
          if which == 3 { continue }
          queries[which - 1].answers.push(("Author", whole))
          queries[which - 1].is_closed = true
        }
        :answer(which, is_yes) => {
          edit query = queries[which - 1]
          answer: (Text, Text) = ("Editor", if is_yes { "Yes." } else { "No,\nsorry." })
          _ = output("answer {query.name()} '{answer.1}'")
          if query.answers.last() != answer { query.answers.push(answer) }
          query.is_closed = true
        }
        :close(which) => {
          _ = output("close {queries[which - 1].name()}")
          queries[which - 1].is_closed = true
        }
        :reopen(which) => {
          edit query = queries[which - 1]
          _ = output("reopen {query.name()}")
          for edit answer in query.answers { answer.0 = "Set aside" }
          query.is_closed = false
        }
        :correct(has_location, is_reworded) => {
          edit cells = queries[2].cells
          cells[2] = if has_location { "p. ix" } else { "" }
          cells[3] = if is_reworded { "Date?" } else { "Please supply a date." }
          write_file("more.csv", "chapter,number,location,query\n{cells.join(",")}")
          _ = output("load more.csv")
        }
        :handover(has_all) => check_handover(edit queries, "{at}.csv", has_all)
      }
    }
  })
}
