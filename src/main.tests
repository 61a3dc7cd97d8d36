// These tests, and those in scenes/, run the real main on a simulated machine. Each file there has
// the tests of one rule. This one has the books that they start from, and helpers for running
// commands.
import server/scenarios { mail_relay_address, move_clock, read_file, run_command, write_file }
import ./scenes/mail {
  check_line, html_reply, inbox, no_answer, read_mail, reply_to, sent_id, two_part_reply,
}

pub const queries_csv = """
  chapter,number,location,query
  1,2,,Is Smyth the Smith of p. 2?
  1,1,p. 3,1987 or 1978?
  Preface,1,,Please supply a date.
  """

// The Q3s of Chapters 1 and 2 are worded alike.
pub const four_chapters_csv = """
  chapter,number,location,query
  1,1,p. 3,1987 or 1978?
  1,2,,Is Smyth the Smith of p. 2?
  1,3,,Page numbers?
  2,1,p. 30,Source for this quotation?
  2,2,,OK to cut?
  2,3,,Page numbers?
  3,1,,Cut this?
  3,2,,Source?
  3,3,,Please reword.
  Preface,1,,"Date, please?"
  """

pub const config_json = `
  {
    "title": "Tides",
    "editor": {"name": "Ed Marsh", "email": "ed@press.example"},
    "author": {"name": "Ann Lee", "email": "ann@home.example"}
  }
  `

// Runs the scene in a folder whose queries have been loaded.
pub fn with_book(scene: fn()) { with_queries(queries_csv, scene) }

pub fn with_queries(rows: Str, scene: fn()) {
  settings: [Str] = ["SMTP={mail_relay_address("smtp")}", "TZ=UTC"]
  files: [(Str, [u8])] = [("queries.csv", rows), ("chaser.json", config_json), ("in.mbox", "")]
  scenarios.run(main, autostart: false, settings: settings, files: files, () => {
    count = rows.lines().size - 1
    expect output("load queries.csv") == "Queries: {count} new, 0 corrected, 0 unchanged."
    scene()
  })
}

// Runs the scene once four chapters have been sent. Their messages are in the inbox in their order.
pub fn with_sent_book(scene: fn()) {
  with_queries(four_chapters_csv, () => {
    _ = output("send")
    scene()
  })
}

// Runs a command that has to succeed, and returns what it printed.
pub fn output(arguments: Str) -> Text {
  ran = run_command(arguments)
  expect ran.stderr == "" and ran.exit_code == 0
  ran.stdout.trim_end()
}

// Runs a command that has to fail, and returns its message.
pub fn complaint(arguments: Str) -> Text {
  ran = run_command(arguments)
  expect ran.exit_code == 1
  ran.stderr.trim_prefix("chaser: ").trim_end()
}

test "the wrong folder and a wrong command are reported" with scenarios {
  scenarios.run(main, autostart: false, () => {
    expect complaint("status") == "no queries are loaded in this folder"
    expect run_command("nag").exit_code == 2
  })
}

test "a damaged record is never overwritten" with scenarios {
  with_book(() => {
    write_file("chaser-data/book.json", "[")
    expect complaint("load queries.csv").starts_with("chaser-data/book.json can't be read")
    expect read_file("chaser-data/book.json") == "["
  })
}

test "a record in which two queries share a number counts as damaged" with scenarios {
  with_book(() => {
    record = read_file("chaser-data/book.json") else ""
    write_file("chaser-data/book.json", record.replace(`"number": 2`, `"number": 1`))
    expect complaint("status").starts_with("chaser-data/book.json can't be read")
  })
}

// Runs the chaser on each of these days, and returns those on which it sent anything.
pub fn chase_daily(first: Int, last: Int) -> List<Int> {
  var days = List<Int>()
  for day in first..=last {
    // The editor doesn't run it at quite the same time each day.
    move_clock(if day % 2 == 0 { 25h } else { 23h })
    before = inbox().size
    _ = output("chase in.mbox")
    if inbox().size > before { days.push(day) }
  }

  days
}

// Returns the lines of `status --all` that give an answer.
pub fn listed_answers() -> Text {
  lines = output("status --all").lines().map(line => line.trim())
  lines.filter(line => line.starts_with("Editor: ") or line.starts_with("Reply: ")).join("|")
}

test "an old answer doesn't close a reopened query when a turn has come to shorten it"
    with scenarios {
  with_book(() => {
    _ = output("send")
    stalling = reply_to(sent_id(0), "Q1: I'll check.\nCh. 2 is on its way.", id: 1)
    expect read_mail([stalling]).contains("Q1 answered: I'll check. Ch. 2 is on its way.")
    _ = output("reopen 1 Q1")

    write_file("more.csv", "chapter,number,query\n2,1,Source?\n")
    _ = output("load more.csv")
    expect read_mail([stalling]) == "Read 1 message, and found 0 new answers."
  })
}

test "an answer that an export cut short doesn't close a reopened query once it's whole"
    with scenarios {
  with_book(() => {
    _ = output("send")
    stalling = reply_to(sent_id(0), "Q1: I'll check\nnext week.", id: 1)
    expect read_mail([stalling.trim_suffix("next week.\n\n")]).contains("answered: I'll check\n")
    _ = output("reopen 1 Q1")
    expect read_mail([stalling]) == "Read 1 message, and found 0 new answers."
  })
}

pub type OneToThree = Int where 1 <= it <= 3

const formatted = "it has struck-out, raised or lowered text"

test "a new answer whose formatting is lost is pointed out" with scenarios {
  with_sent_book(() => {
    expect read_mail([
      html_reply(sent_id(0), "<div>Q1: He was <s>not</s> there.</div>", id: 1),
      html_reply(
        sent_id(2),
        "<div>Q3: About 10<sup>6</sup> tonnes.</div><div><br></div><div>Q2 is hard.</div>",
        id: 2,
      ),
      two_part_reply(
        sent_id(1),
        "Q1: Smith Jones took it.",
        `<p>Q1: <span style="text-decoration: line-through">Smith</span> Jones took it.</p>`,
        id: 3,
      ),
      html_reply(sent_id(3), "<p>Q1: 4<sup>th</sup> May 2025.</p>", id: 4),
    ]) == """
      Chapter 1: Q1 answered: He was not there.
      Chapter 3: Q3 answered: About 106 tonnes.
      Chapter 2: Q1 answered: Smith Jones took it.
      Preface: Q1 answered: 4th May 2025.
      {check_line("Chapter 1", formatted)}
      {check_line("Chapter 3", "it may also answer Q2")}
      {check_line("Chapter 3", formatted)}
      {check_line("Chapter 2", formatted)}
      Read 4 messages, and found 4 new answers.
      """
    expect output("read in.mbox") == """
      {check_line("Chapter 3", "it may also answer Q2")}
      Read 4 messages, and found 0 new answers.
      """
  })
}

// A way to mark up some text, and what a reader then sees.
table Markup    | start: Str                                  | end: Str                | is_struck: Bool | is_shifted: Bool {
  bold          | "<b>"                                       | "</b>"                  | false           | false
  small         | "<small>"                                   | "</small>"              | false           | false
  underlined    | `<span style="text-decoration: underline">` | "</span>"               | false           | false
  unruled       | `<span class="line-through">`               | "</span>"               | false           | false
  after_empty   | `<s></s><sup> </sup><img style="text-decoration: line-through">` | "" | false           | false
  after_comment | "<!-- <s>not</s> -->"                       | ""                      | false           | false
  s             | "<S>"                                       | "</S>"                  | true            | false
  strike        | "<strike>"                                  | "</strike>"             | true            | false
  deleted       | "<del>"                                     | "</del>"                | true            | false
  styled        | `<font style="TEXT-DECORATION: underline line-through">` | "</font>"  | true            | false
  long_styled   | `<i style="color: red; text-decoration-line: line-through">` | "</i>" | true            | false
  ruled         | `<span class="big gone">`                   | "</span>"               | true            | false
  raised        | "<sup>"                                     | "</sup>"                | false           | true
  lowered       | "<sub>"                                     | "</sub>"                | false           | true
}

table Marked | source: Str | is_seen: Bool | is_ordinal: Bool {
  word       | "not"       | true          | false
  digit      | "6"         | true          | false
  longer     | "the"       | true          | false
  blank      | "&nbsp;"    | false         | false
  first      | "st"        | true          | true
  second     | "nd "       | true          | true
  third      | "&#114;d"   | true          | true
  fourth     | "<u>t</u>h" | true          | true
}

type MarkedPieces = List<(Markup, Markup?, Marked)> where it.size <= 3

test "a new answer is pointed out just if its reply shows text that's struck out, raised or lowered" (
  pieces: MarkedPieces,
  is_quoted: Bool,
  has_plain_version: Bool,
) with scenarios {
  var source = "<style>.gone \{ text-decoration: line-through }</style><p>Q1: Yes.</p>"
  var is_lost = false
  if is_quoted { source.add("<blockquote>") }
  for (outer, drawn, marked) in pieces {
    inner = drawn else Markup.bold
    source.add("10{outer.start}{inner.start}{marked.source}{inner.end}{outer.end} or so. ")
    is_struck = outer.is_struck or inner.is_struck
    is_shifted = outer.is_shifted or inner.is_shifted
    if marked.is_seen and (is_struck or (is_shifted and not marked.is_ordinal)) { is_lost = true }
  }

  with_sent_book(() => {
    mail = if has_plain_version {
      two_part_reply(sent_id(3), "Q1: Yes.", source, id: 1)
    } else {
      html_reply(sent_id(3), source, id: 1)
    }

    warning = if is_lost { "{check_line("Preface", formatted)}\n" } else { "" }
    expect read_mail([mail])
      == "Preface: Q1 answered: Yes.\n{warning}Read 1 message, and found 1 new answer."
  })
}

pub table Reading | command: Str                | is_dry: Bool {
  read            | "read in.mbox"              | false
  chase           | "chase in.mbox"             | false
  nudge           | "nudge in.mbox 1"           | false
  dry_chase       | "chase in.mbox --dry-run"   | true
  dry_nudge       | "nudge in.mbox 1 --dry-run" | true
}

fn cut_off_line(heading: Str, number: Int) -> Text {
  check_line(heading, "its answer to Q{number} may be cut off")
}

fn replacement_replies() -> List<Text> {
  dates = "Q1: Please change the dates\nFrom: 1987\nTo: 1978"
  indented = `<blockquote style="margin:0 0 0 40px;border:none">Hume, Essays, p. 4.</blockquote>`
  spaced = "<div>Q3: Make it:</div><div><br></div><div>The tide turned.</div>"
  [
    reply_to(sent_id(0), "{dates}\n\nFrom: Ed Marsh\nSent: Monday\n\nDear Ann Lee,", id: 1),
    html_reply(sent_id(2), "<div>Q2: Use this:</div>{indented}{spaced}", id: 2),
  ]
}

test "replacement text is kept, or else its answer is pointed out" with scenarios {
  with_sent_book(() => {
    expect read_mail(replacement_replies()) == """
      Chapter 1: Q1 answered: Please change the dates From: 1987 To: 1978
      Chapter 3: Q2 answered: Use this:
      Chapter 3: Q3 answered: Make it:
      {cut_off_line("Chapter 3", 2)}
      Read 2 messages, and found 3 new answers.
      """
    expect output("read in.mbox") == "Read 2 messages, and found 0 new answers."
  })
}

// An answer in HTML, and whether the part of it that's read ends with a colon.
table Replacement | source: Str                              | is_cut_off: Bool {
  complete        | "Use this: ebb."                         | false
  continued       | "Use this:<p>Ebb.</p>"                   | false
  above_quotation | "Yes.<blockquote>Dear Ann,</blockquote>" | false
  indented        | "Use this:<blockquote>Ebb.</blockquote>" | true
  indented_later  | "Yes.<p>But use this:&nbsp;</p><blockquote>Ebb.</blockquote>" | true
  above_rule      | "Use this:<br>____"                      | true
  missing         | "Use this:"                              | true
}

test "each new answer that ends with a colon gets a line, after any others about its reply" (
  drawn: [Replacement?; 3],
  has_formatting: Bool,
  has_stray_answer: Bool,
) with scenarios {
  var source = if has_formatting { "<p>m<sup>2</sup></p>" } else { "" }
  var cut_off = List<Text>()
  for at, given in drawn {
    replacement = given else continue
    source.add("<div>Q{at + 1}: {replacement.source}</div>")
    if replacement.is_cut_off { cut_off.push(cut_off_line("Chapter 3", at + 1)) }
  }

  has_answer = drawn.any(given => given is not none)
  var expected = List<Text>()
  if has_stray_answer {
    source.add("<p>Q8: Use this:</p>")
    if drawn.has(none) {
      expected.push(check_line("Chapter 3", "it answers Q8, which it wasn't asked"))
    }
  } else if not has_answer {
    expected.push(check_line("Chapter 3", no_answer))
  }

  if has_formatting and has_answer { expected.push(check_line("Chapter 3", formatted)) }
  with_sent_book(() => {
    report = read_mail([html_reply(sent_id(2), source, id: 1)])
    expect report.lines().filter(line => line.contains("check the reply")).join("\n")
      == (expected + cut_off).join("\n")
    expect not output("read in.mbox").contains("cut off")
  })
}

const cut_short = "The mailbox is cut short, so its last message wasn't read."

test "a message that the export cut off in mid-line adds no answer" with scenarios {
  with_sent_book(() => {
    pages = reply_to(sent_id(0), "Q3: pp. 104-119.", id: 1)
    _ = read_mail([pages])
    expect read_mail([pages.trim_suffix("9.\n\n")])
      == "{cut_short}\nRead 0 messages, and found 0 new answers."
    expect listed_answers() == "Reply: pp. 104-119."
  })
}

type Place = Int where 0 <= it <= 999

test "a mailbox that's cut off in mid-line is read as if it lacked its last message" (
  last: OneToThree,
  place: Place,
  has_carriage_returns: Bool,
  reading: Reading,
) with scenarios {
  with_sent_book(() => {
    mail = [
      reply_to(sent_id(0), "Q3: pp. 104-119.", id: 1),
      reply_to(sent_id(3), "Not yet.", id: 2),
      reply_to(sent_id(1), "Q1: Use this:\n\nFrom the archive.", id: 3),
    ].map(message => if has_carriage_returns { message.replace("\n", "\r\n") } else { message })
    message = mail[last - 1]
    start = message.find_or_end('\n')  // A message begins once its "From " line is whole.
    cut = message[..start + place % (message.size - start)].trim_chars("\n")
    before = read_file("chaser-data/book.json") else ""
    write_file("in.mbox", mail[..last - 1].join(""))
    expected = output(reading.command).replace("Read ", "{cut_short}\nRead ")
    after = read_file("chaser-data/book.json")

    write_file("chaser-data/book.json", before)
    write_file("in.mbox", mail[..last - 1].join("") + cut)
    expect output(reading.command) == expected and read_file("chaser-data/book.json") == after
  })
}

test "a file with no line break that isn't a mailbox is still an error" with scenarios {
  with_book(() => {
    write_file("in.mbox", each("Q1: Yes.", "From: Ann"))
    expect complaint("chase in.mbox").starts_with("can't read the mailbox in.mbox")
  })
}

test "wherever a mailbox's only message is cut off in mid-line, the record stays as it was"
    with scenarios {
  with_sent_book(() => {
    before = read_file("chaser-data/book.json")
    message = reply_to(sent_id(0), "Q1: Use this.\n\nFrom the archive.", id: 1)
    for end in 1..message.size {
      if message[end - 1] == '\n' { continue }
      expect read_mail([message[..end]]) == "{cut_short}\nRead 0 messages, and found 0 new answers."
      expect read_file("chaser-data/book.json") == before
    }
  })
}

test "an answer that was cut at a line's end gives way to the whole one" with scenarios {
  with_sent_book(() => {
    unchanged = reply_to(sent_id(0), "Q2: No change\nis needed.", id: 3)
    pages = reply_to(sent_id(0), "Q3: pp. 104-119.", id: 4)
    _ = read_mail([unchanged.trim_suffix("is needed.\n\n")])
    _ = read_mail(replacement_replies())
    expect read_mail(replacement_replies() + [unchanged, pages.trim_suffix("9.\n\n")]) == """
      Chapter 1: Q2 answered: No change is needed.
      {cut_short}
      Read 3 messages, and found 1 new answer.
      """
    expect read_mail(replacement_replies() + [unchanged, pages])
      == "Chapter 1: Q3 answered: pp. 104-119.\nRead 4 messages, and found 1 new answer."
    expect output("handover one.csv --dry-run") == """
      chapter,number,location,query,state,answer
      1,1,p. 3,1987 or 1978?,new,"Author: Please change the dates
      From: 1987
      To: 1978"
      1,2,,Is Smyth the Smith of p. 2?,new,"Author: No change
      is needed."
      1,3,,Page numbers?,new,Author: pp. 104-119.
      3,2,,Source?,new,Author: Use this:
      3,3,,Please reword.,new,"Author: Make it:

      The tide turned."
      Dry run: 5 new, 0 revised, 0 withdrawn.
      """
  })
}

// What may follow the start of an answer, in quoted-printable, where "=" hides a line break.
table Sequel  | text: Str {
  same_word   | "=\n9"
  next_line   | "\nor so"
  paragraph   | "\n\nAnn"
  begun_alike | "\nQ1: pp. 104-11\n\nOr see note #"
  longer      | "\nQ1: pp. 104-11#"
  other       | "\nQ1: See note #"
  next_query  | "\nQ2: See note #"
}

type Sequels = List<Sequel> where it.size <= 5
type Cuts = List<u8> where it.size <= 4

test "however a reply is cut at its lines' ends, the sheet is as if only the longest had been read" (
  sequels: Sequels,
  cuts: Cuts,
  is_set_aside: Bool,
) with scenarios {
  with_sent_book(() => {
    headers: List<Text> = ["Content-Transfer-Encoding: quoted-printable"]
    var text = "Q1: pp. 104-11"
    for at, sequel in sequels { text.add(sequel.text.replace("#", "{at}")) }
    body = text.lines()
    ends = cuts.map(cut => Int(cut) % body.size + 1) + [body.size]
    exports = ends.map(end => reply_to(sent_id(0), body[..end].join("\n"), id: 1, headers: headers))
    before = read_file("chaser-data/book.json") else ""
    _ = read_mail(exports.last_items(1))
    expected = output("handover one.csv --dry-run")

    write_file("chaser-data/book.json", before)
    for at, export in exports + exports {
      report = read_mail([export.trim_suffix("\n")])
      if at >= exports.size { expect report.ends_with("found 0 new answers.") }
      if is_set_aside and at == 0 { _ = output("reopen 1 Q1") }
    }

    if is_set_aside {
      expect output("status").contains("Q1  open")
    } else {
      expect output("handover one.csv --dry-run") == expected
    }
  })
}

test "a reply's own answers are all kept, even if one is the start of another" with scenarios {
  (first, second) = each(("p. 12", "p. 123"), ("p. 123", "p. 12"), ("No.", "No. Sorry, yes."))
  with_sent_book(() => {
    mail = [reply_to(sent_id(0), "Q1: {first}\nQ1: {second}", id: 1)]
    expect read_mail(mail).ends_with("found 2 new answers.")
    expect read_mail(mail).ends_with("found 0 new answers.")
    expect listed_answers() == "Reply: {first}|Reply: {second}"
  })
}
