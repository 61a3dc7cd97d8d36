// These tests run the real main on a simulated machine.
import server/scenarios {
  CommandResult, check_all_or_nothing, check_concurrent, read_file, run_command, write_file,
}

const queries_csv = """
  chapter,number,location,query
  1,2,,Is Smyth the Smith of p. 2?
  1,1,p. 3,1987 or 1978?
  Preface,1,,Please supply a date.
  """

// Runs the scene in a folder whose queries have been loaded.
fn with_book(scene: fn()) {
  scenarios.run(main, autostart: false, files: [("queries.csv", queries_csv)], () => {
    expect output("load queries.csv") == "Queries: 3 new, 0 corrected, 0 unchanged."
    scene()
  })
}

// Runs a command that has to succeed, and returns what it printed.
fn output(arguments: Str) -> Text {
  ran = run_command(arguments)
  expect ran.stderr == "" and ran.exit_code == 0
  ran.stdout.trim_end()
}

// Runs a command that has to fail, and returns its message.
fn complaint(arguments: Str) -> Text {
  ran = run_command(arguments)
  expect ran.exit_code == 1
  ran.stderr.trim_prefix("chaser: ").trim_end()
}

test "status lists the loaded queries in order" with scenarios {
  with_book(() => {
    expect output("status") == """
      Chapter 1: 2 of 2 open
        Q1  (p. 3) 1987 or 1978?
        Q2  Is Smyth the Smith of p. 2?

      Preface: 1 of 1 open
        Q1  Please supply a date.

      Open: 3 of 3 queries.
      """
  })
}

test "loading a file again adds and corrects queries" with scenarios {
  with_book(() => {
    write_file("queries.csv", queries_csv.replace("1978", "1789") + "\n2,1,,Source?")
    expect output("load queries.csv") == "Queries: 1 new, 1 corrected, 2 unchanged."
    expect output("status").contains("1987 or 1789?")
  })
}

test "a file with a mistake loads nothing" with scenarios {
  with_book(() => {
    before = output("status")
    write_file("bad.csv", "chapter,number,query\n2,1,Source?\n2,2,\n")
    expect complaint("load bad.csv") == "bad.csv: line 3: the query is blank"
    expect complaint("load none.csv") == "\"none.csv\": no such file or folder"
    expect output("status") == before
  })
}

test "the wrong folder and a wrong command are reported" with scenarios {
  scenarios.run(main, autostart: false, () => {
    expect complaint("status") == "no queries are loaded in this folder"
    expect run_command("nag").exit_code == 2
  })
}

test "a damaged record is never overwritten" with scenarios {
  with_book(() => {
    write_file("chaser-data/book.json", "[")
    expect complaint("load queries.csv").starts_with("chaser-data/book.json can't be read")
    expect read_file("chaser-data/book.json") == "["
  })
}

test "whatever fails, a file is loaded whole or not at all" with scenarios {
  with_book(() => {
    write_file("more.csv", "chapter,number,query\n1,3,Source?\n2,1,Title?\n")
    check_all_or_nothing("load more.csv", reads: ["status"])
  })
}

test "two loads at once lose nothing" with scenarios {
  with_book(() => {
    write_file("a.csv", "chapter,number,query\n1,3,Source?\n")
    write_file("b.csv", "chapter,number,query\n1,4,Title?\n")
    check_concurrent("load a.csv", "load b.csv", reads: ["status"])
  })
}
