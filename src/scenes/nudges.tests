// `nudge` sends the named chapters' reminders early.
import tasks
import server/scenarios { CommandResult, move_clock, read_file, run_command, set_peer, write_file }
import ../main { chase_daily, config_json, output, with_book }
import ./mail { copies_for, inbox, read_mail, reply_to, sent_id }

const urgent_record = `
  {"chapters": [
    {"name": "Preface", "queries": [{"number": 1, "location": "", "text": "Date, please?"}],
      "messages": [
        {"id": "first-preface@press.example", "subject": "Tides, Preface: copyeditor's queries",
          "sent_on": "2016-03-07", "listed": [1], "is_confirmed": true},
        {"id": "second-preface@press.example", "subject": "Re: Tides, Preface: copyeditor's queries",
          "sent_on": "2026-03-05", "listed": [1], "is_confirmed": true}]},
    {"name": "1", "queries": [
      {"number": 1, "location": "p. 3", "text": "1987 or 1978?"},
      {"number": 2, "location": "", "text": "Smyth or Smith?"},
      {"number": 3, "location": "p. 9", "text": "Whose is the map?"}],
      "messages": [{"id": "first-1@press.example", "subject": "Tides, Chapter 1: copyeditor's queries",
        "sent_on": "2026-03-02", "listed": [1, 2], "is_confirmed": true}]},
    {"name": "2", "queries": [{"number": 1, "location": "", "text": "Source?"}],
      "messages": [{"id": "first-2@press.example", "subject": "Tides, Chapter 2: copyeditor's queries",
        "sent_on": "2015-03-02", "listed": [1], "is_confirmed": true}]},
    {"name": "3", "queries": [{"number": 1, "location": "", "text": "OK to cut?"}],
      "messages": [{"id": "first-3@press.example", "subject": "Tides, Chapter 3: copyeditor's queries",
        "sent_on": "2026-03-02", "listed": [1], "is_confirmed": true}]},
    {"name": "4", "queries": [{"number": 1, "location": "", "text": "Page numbers?"}], "messages": []},
    {"name": "Index", "queries": [{"number": 1, "location": "", "text": "Run in?", "is_answered": true}],
      "messages": []}]}
  `

// Only Chapter 2's reminder is due. The mailbox answers Chapter 1's Q1, and all of Chapter 3.
fn with_urgent_book(scene: fn()) {
  with_book(() => {
    slow = config_json.replace(`"Tides",`, `"Tides", "cadence": {"first_gap_days": 3650},`)
    write_file("chaser.json", slow)
    write_file("chaser-data/book.json", urgent_record)
    cut = reply_to("<first-3@press.example>", "Q1: Cut it.")
    write_file("in.mbox", reply_to("<first-1@press.example>", "Q1: 1978.", id: 1) + cut)
    scene()
  })
}

const urgent_report = """
  Chapter 1: Q1 answered: 1978.
  Chapter 3: Q1 answered: Cut it.
  Read 2 messages, and found 2 new answers.
  """

// Returns what a dry run shows of a reminder.
fn previewed(heading: Str, original: Str, middle: Str) -> Text {
  """
    To: ann@home.example
    Subject: Re: Tides, {heading}: copyeditor's queries
    In-Reply-To: <{original}@press.example>
    References: <{original}@press.example>

    Dear Ann Lee,

    {middle}

    To answer, reply to this message, and begin a line with the
    query's number and a colon, as in "Q#: your answer". Please answer
    each chapter in its own reply.

    Thank you,
    Ed Marsh

    """
}

test "a dry run of a nudge shows the named chapters' reminders, in the book's order"
    with scenarios {
  preface = previewed(
    "Preface",
    "first-preface",
    """
      This is reminder 2 about Tides, Preface, which still has 1 query
      waiting for your answer. I first wrote on 2016-03-07.

      [Q1] Date, please?
      """,
  )
  first = previewed(
    "Chapter 1",
    "first-1",
    """
      This is reminder 1 about Tides, Chapter 1, which still has 2
      queries waiting for your answer. I first wrote on 2026-03-02.

      [Q2] Smyth or Smith?

      [Q3] New: (p. 9) Whose is the map?
      """,
  )
  second = previewed(
    "Chapter 2",
    "first-2",
    """
      This is reminder 1 about Tides, Chapter 2, which still has 1 query
      waiting for your answer. I first wrote on 2015-03-02.

      [Q1] Source?
      """,
  )
  passed_over = "Chapter 3: nothing is open.\nChapter 4: not sent yet.\nIndex: nothing is open."
  with_urgent_book(() => {
    expect output("nudge in.mbox 1 --dry-run")
      == "{urgent_report}\n{first}\nDry run: 1 message would be sent."
    expect output("nudge in.mbox 2 Preface 2 --dry-run")
      == "{urgent_report}\n{preface}\n{second}\nDry run: 2 messages would be sent."
    expect output("nudge in.mbox Index 4 3 1 --dry-run")
      == "{urgent_report}\n{passed_over}\n{first}\nDry run: 1 message would be sent."
    expect output("nudge in.mbox 4 4 --dry-run")
      == "{urgent_report}\nChapter 4: not sent yet.\nDry run: 0 messages would be sent."
    expect output("chase in.mbox --dry-run")
      == "{urgent_report}\n{second}\nDry run: 1 message would be sent."
    expect inbox().is_empty() and read_file("chaser-data/book.json") == urgent_record
  })
}

test "a nudge with a wrong name, no name or no mailbox reads and sends nothing" with scenarios {
  with_urgent_book(() => {
    expect run_command("nudge in.mbox 1 Glossary")
      == CommandResult { exit_code: 1, stderr: "chaser: there's no chapter called Glossary\n" }
    expect run_command("nudge in.mbox") is CommandResult { exit_code: 2, stdout: "", .. }
    for options in ["", " --dry-run"] {
      ran = run_command("nudge missing.mbox 1{options}")
      expect ran.exit_code == 1 and ran.stdout == "" and ran.stderr.contains("missing.mbox")
    }

    expect inbox().is_empty() and read_file("chaser-data/book.json") == urgent_record
  })
}

test "a nudge sends just the named chapters' reminders, and keeps every answer" with scenarios {
  with_urgent_book(() => {
    expect output("nudge in.mbox 4") == """
      {urgent_report}
      Chapter 4: not sent yet.
      Nothing is due to be sent.
      """
    expect output("nudge in.mbox 3 1 1") == """
      Read 2 messages, and found 0 new answers.
      Chapter 3: nothing is open.
      Sent reminder 1 for Chapter 1 (Q2, Q3).
      """
    expect inbox().map(mail => mail.header("in-reply-to")) == ["<first-1@press.example>"]
    expect output("status").contains("Q2  open  chased 1 time ")
    expect read_mail([reply_to(sent_id(0), "Q3: Mercator's.")])
      .starts_with("Chapter 1: Q3 answered")
  })
}

test "a nudge waits for the floor, and the cadence goes on from it" with scenarios {
  with_book(() => {
    _ = output("send 1")
    too_soon = "Chapter 1: too soon after its last message. It can be nudged in"
    expect output("nudge in.mbox 1").ends_with("{too_soon} 2 days.\nNothing is due to be sent.")
    move_clock(24h)
    expect output("nudge in.mbox 1 --dry-run")
      .ends_with("{too_soon} 1 day.\nDry run: 0 messages would be sent.")
    move_clock(24h * 5)
    expect output("nudge in.mbox 1").ends_with("Sent reminder 1 for Chapter 1 (Q1, Q2).")
    expect output("nudge in.mbox 1").ends_with("{too_soon} 2 days.\nNothing is due to be sent.")

    // That gap was 6 days, so the next is 4 and not the usual 5.
    expect chase_daily(1, 8) == [4, 6, 8]
  })
}

test "a chapter that a nudge passes over isn't sent when the run goes past midnight"
    with scenarios {
  with_book(() => {
    _ = output("send 1")
    move_clock(24h)
    _ = output("send Preface")
    move_clock(24h + 14h + 59m + 50s)  // It's now 10 seconds to midnight.
    set_peer("smtp", :slow(20s))
    expect output("nudge in.mbox 1 Preface")
      .ends_with("It can be nudged in 1 day.\nSent reminder 1 for Chapter 1 (Q1, Q2).")
    expect output("nudge in.mbox Preface").ends_with("Sent reminder 1 for Preface (Q1).")
  })
}

test "whatever fails, a nudge that's run again doesn't remind the author twice" with scenarios {
  with_book(() => {
    _ = output("send")
    write_file("in.mbox", reply_to(sent_id(0), "Q1: 1978."))
    move_clock(24h * 3)
    _ = simulate(() => run_command("nudge in.mbox 1"))
    _ = output("nudge in.mbox 1")
    expect copies_for("Chapter 1") <= 2 and copies_for("Preface") == 1
    expect copies_for("Chapter 1") == 2 or output("status").contains("didn't confirm")
    expect inbox()[2..].all(mail => not mail.body.contains("[Q1]"))
  })
}

test "nudges and a chase at the same time send each reminder once" with scenarios {
  with_book(() => {
    _ = output("send")
    move_clock(24h * 7)
    commands: List<Text> = ["nudge in.mbox 1", "chase in.mbox", "nudge in.mbox 1 Preface"]
    _ = simulate(only: [], () => tasks.map_index(3, at => output(commands[at])))
    expect copies_for("Chapter 1") == 2 and copies_for("Preface") == 2
  })
}
