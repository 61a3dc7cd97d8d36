import ./config { Person }

fn sample_config() -> Config {
  Config {
    title: "Tides",
    editor: Person { name: "Ed Itor", email: "ed@press.example" },
    author: Person { name: "Ann", email: "ann@home.example" },
  }
}

fn sample_chapter() -> Chapter {
  var sample = Chapter.new("4")
  _ = sample.load_query(1, "p. 3", "1987 or 1978?")
  _ = sample.load_query(
    7,
    "",
    "The harbour is called Port Ellen here, but Port Helen on the map. Which is right?",
  )
  sample
}

test "the first message lists the chapter's queries" {
  letter = write(sample_config(), sample_chapter())
  expect letter.listed == [1, 7]
  expect letter.preview() == """
    To: ann@home.example
    Subject: Tides, Chapter 4: copyeditor's queries

    Dear Ann,

    The copyeditor has 2 queries for you about Tides, Chapter 4.

    [Q1] (p. 3) 1987 or 1978?

    [Q7] The harbour is called Port Ellen here, but Port Helen on the
    map. Which is right?

    To answer, reply to this message, and begin a line with the
    query's number and a colon, as in "Q#: your answer".

    Thank you,
    Ed Itor

    """
}
