// These tests, and those in scenes/, run the real main on a simulated machine. Each file there has
// the tests of one rule. This one has the books that they start from, and helpers for running
// commands.
import server/scenarios { mail_relay_address, move_clock, read_file, run_command, write_file }
import ./scenes/mail { inbox }

pub const queries_csv = """
  chapter,number,location,query
  1,2,,Is Smyth the Smith of p. 2?
  1,1,p. 3,1987 or 1978?
  Preface,1,,Please supply a date.
  """

// The Q3s of Chapters 1 and 2 are worded alike.
pub const four_chapters_csv = """
  chapter,number,location,query
  1,1,p. 3,1987 or 1978?
  1,2,,Is Smyth the Smith of p. 2?
  1,3,,Page numbers?
  2,1,p. 30,Source for this quotation?
  2,2,,OK to cut?
  2,3,,Page numbers?
  3,1,,Cut this?
  3,2,,Source?
  3,3,,Please reword.
  Preface,1,,"Date, please?"
  """

pub const config_json = `
  {
    "title": "Tides",
    "editor": {"name": "Ed Marsh", "email": "ed@press.example"},
    "author": {"name": "Ann Lee", "email": "ann@home.example"}
  }
  `

// Runs the scene in a folder whose queries have been loaded.
pub fn with_book(scene: fn()) { with_queries(queries_csv, scene) }

pub fn with_queries(rows: Str, scene: fn()) {
  settings: [Str] = ["SMTP={mail_relay_address("smtp")}", "TZ=UTC"]
  files: [(Str, [u8])] = [("queries.csv", rows), ("chaser.json", config_json), ("in.mbox", "")]
  scenarios.run(main, autostart: false, settings: settings, files: files, () => {
    count = rows.lines().size - 1
    expect output("load queries.csv") == "Queries: {count} new, 0 corrected, 0 unchanged."
    scene()
  })
}

// Runs the scene once four chapters have been sent. Their messages are in the inbox in their order.
pub fn with_sent_book(scene: fn()) {
  with_queries(four_chapters_csv, () => {
    _ = output("send")
    scene()
  })
}

// Runs a command that has to succeed, and returns what it printed.
pub fn output(arguments: Str) -> Text {
  ran = run_command(arguments)
  expect ran.stderr == "" and ran.exit_code == 0
  ran.stdout.trim_end()
}

// Runs a command that has to fail, and returns its message.
pub fn complaint(arguments: Str) -> Text {
  ran = run_command(arguments)
  expect ran.exit_code == 1
  ran.stderr.trim_prefix("chaser: ").trim_end()
}

// Runs the chaser on each of these days, and returns those on which it sent anything.
pub fn chase_daily(first: Int, last: Int) -> List<Int> {
  var days = List<Int>()
  for day in first..=last {
    // The editor doesn't run it at quite the same time each day.
    move_clock(if day % 2 == 0 { 25h } else { 23h })
    before = inbox().size
    _ = output("chase in.mbox")
    if inbox().size > before { days.push(day) }
  }

  days
}

// Returns the lines of `status --all` that give an answer.
pub fn listed_answers() -> Text {
  lines = output("status --all").lines().map(line => line.trim())
  lines.filter(line => line.starts_with("Editor: ") or line.starts_with("Reply: ")).join("|")
}

// The commands that read the mailbox.
pub table Reading | command: Str                | is_dry: Bool {
  read            | "read in.mbox"              | false
  chase           | "chase in.mbox"             | false
  nudge           | "nudge in.mbox 1"           | false
  dry_chase       | "chase in.mbox --dry-run"   | true
  dry_nudge       | "nudge in.mbox 1 --dry-run" | true
}

pub type OneToThree = Int where 1 <= it <= 3

test "the wrong folder and a wrong command are reported" with scenarios {
  scenarios.run(main, autostart: false, () => {
    expect complaint("status") == "no queries are loaded in this folder"
    expect run_command("nag").exit_code == 2
  })
}

test "a damaged record is never overwritten" with scenarios {
  with_book(() => {
    write_file("chaser-data/book.json", "[")
    expect complaint("load queries.csv").starts_with("chaser-data/book.json can't be read")
    expect read_file("chaser-data/book.json") == "["
  })
}

test "a record in which two queries share a number counts as damaged" with scenarios {
  with_book(() => {
    record = read_file("chaser-data/book.json") else ""
    write_file("chaser-data/book.json", record.replace(`"number": 2`, `"number": 1`))
    expect complaint("status").starts_with("chaser-data/book.json can't be read")
  })
}
