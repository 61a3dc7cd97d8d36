// These tests run the real main on a simulated machine.
import server/scenarios {
  CommandResult, check_all_or_nothing, check_concurrent, checkpoint, mail_relay_address,
  OutgoingCall, read_file, run_command, set_peer, write_file,
}

const queries_csv = """
  chapter,number,location,query
  1,2,,Is Smyth the Smith of p. 2?
  1,1,p. 3,1987 or 1978?
  Preface,1,,Please supply a date.
  """

const config_json = `
  {
    "title": "Tides",
    "editor": {"name": "Ed", "email": "ed@press.example"},
    "author": {"name": "Ann", "email": "ann@home.example"}
  }
  `

// Runs the scene in a folder whose queries have been loaded.
fn with_book(scene: fn()) {
  settings: [Str] = ["SMTP={mail_relay_address("smtp")}", "TZ=UTC"]
  files: [(Str, [u8])] = [("queries.csv", queries_csv), ("chaser.json", config_json)]
  scenarios.run(main, autostart: false, settings: settings, files: files, () => {
    expect output("load queries.csv") == "Queries: 3 new, 0 corrected, 0 unchanged."
    scene()
  })
}

// Runs a command that has to succeed, and returns what it printed.
fn output(arguments: Str) -> Text {
  ran = run_command(arguments)
  expect ran.stderr == "" and ran.exit_code == 0
  ran.stdout.trim_end()
}

// Runs a command that has to fail, and returns its message.
fn complaint(arguments: Str) -> Text {
  ran = run_command(arguments)
  expect ran.exit_code == 1
  ran.stderr.trim_prefix("chaser: ").trim_end()
}

// Returns every message that the author has been sent.
fn inbox() -> List<OutgoingCall> {
  scenarios.Checkpoint {}.outgoing_calls("MAIL ann@home.example")
}

test "status lists the loaded queries in order" with scenarios {
  with_book(() => {
    expect output("status") == """
      Chapter 1: 2 of 2 open
        Q1  (p. 3) 1987 or 1978?
        Q2  Is Smyth the Smith of p. 2?

      Preface: 1 of 1 open
        Q1  Please supply a date.

      Open: 3 of 3 queries.
      """
  })
}

test "loading a file again adds and corrects queries" with scenarios {
  with_book(() => {
    write_file("queries.csv", queries_csv.replace("1978", "1789") + "\n2,1,,Source?")
    expect output("load queries.csv") == "Queries: 1 new, 1 corrected, 2 unchanged."
    expect output("status").contains("1987 or 1789?")
  })
}

test "a file with a mistake loads nothing" with scenarios {
  with_book(() => {
    before = output("status")
    write_file("bad.csv", "chapter,number,query\n2,1,Source?\n2,2,\n")
    expect complaint("load bad.csv") == "bad.csv: line 3: the query is blank"
    expect complaint("load none.csv") == "\"none.csv\": no such file or folder"
    expect output("status") == before
  })
}

test "the wrong folder and a wrong command are reported" with scenarios {
  scenarios.run(main, autostart: false, () => {
    expect complaint("status") == "no queries are loaded in this folder"
    expect run_command("nag").exit_code == 2
  })
}

test "a damaged record is never overwritten" with scenarios {
  with_book(() => {
    write_file("chaser-data/book.json", "[")
    expect complaint("load queries.csv").starts_with("chaser-data/book.json can't be read")
    expect read_file("chaser-data/book.json") == "["
  })
}

test "whatever fails, a file is loaded whole or not at all" with scenarios {
  with_book(() => {
    write_file("more.csv", "chapter,number,query\n1,3,Source?\n2,1,Title?\n")
    check_all_or_nothing("load more.csv", reads: ["status"])
  })
}

test "two loads at once lose nothing" with scenarios {
  with_book(() => {
    write_file("a.csv", "chapter,number,query\n1,3,Source?\n")
    write_file("b.csv", "chapter,number,query\n1,4,Title?\n")
    check_concurrent("load a.csv", "load b.csv", reads: ["status"])
  })
}

test "each chapter gets one first message" with scenarios {
  with_book(() => {
    expect output("send Preface") == "Preface: sent Q1."
    expect output("send") == "Chapter 1: sent Q1, Q2."
    expect output("send") == "No first message is waiting to be sent."
    expect complaint("send 9") == "there's no chapter called 9"
    expect inbox().map(mail => mail.header("subject"))
      == ["Tides, Preface: copyeditor's queries", "Tides, Chapter 1: copyeditor's queries"]
    expect inbox()[1].body.contains("[Q1] (p. 3) 1987 or 1978?")
    expect not inbox()[1].text.contains("In-Reply-To")
  })
}

test "a dry run sends and saves nothing" with scenarios {
  with_book(() => {
    before = read_file("chaser-data/book.json")
    expect output("send --dry-run").ends_with("Dry run: 2 messages would be sent.")
    expect inbox().is_empty() and read_file("chaser-data/book.json") == before
  })
}

test "a query that's been sent keeps its wording" with scenarios {
  with_book(() => {
    _ = output("send")
    write_file("queries.csv", queries_csv.replace("1978", "1789"))
    expect complaint("load queries.csv").contains("chapter 1 query 1 was sent with other wording")
  })
}

test "what the mail server didn't take is sent by the next run" with scenarios {
  with_book(() => {
    set_peer("smtp", each(scenarios.PeerResponse.down, :status(451), :status(550)))
    expect complaint("send").contains("wasn't sent")
    set_peer("smtp", :ok)
    expect output("send") == "Chapter 1: sent Q1, Q2.\nPreface: sent Q1."
  })
}

test "wrong settings send nothing" with scenarios {
  with_book(() => {
    expect complaint("SMTP= send").starts_with("set SMTP to your mail server")
    expect complaint("SMTP=log send").contains("SMTP")
    expect complaint("SMTP_LOGIN=ed send").contains("SMTP_LOGIN")
    write_file("chaser.json", config_json.replace("ann@", "ann"))
    expect complaint("send").contains("isn't an email address")
    expect inbox().is_empty()
  })
}
