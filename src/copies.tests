import ./chapter { Chapter }

// Says what each line is, in a reply to Chapter 2.
fn places(text: Str) -> Text {
  var chapters = List<Chapter>()
  for name, wordings in Map.of_pairs([
    ("1", ["Date?", "Source for this?", "Pages?", "Cut?"]),
    ("2", ["Date?", "Source?", "As in [Q1] Date?", "Title?"]),
    ("3", ["1987 or 1978?", "New source?", "Pages?", "???"]),
  ]) {
    var loaded = Chapter.new(name)
    for at, wording in wordings { _ = loaded.load_query(at + 1, "", wording) }
    chapters.push(loaded)
  }

  var lines = written.split(text)
  mark(edit lines, Outline(chapters), own: 1)
  shown = lines.map(line => match line.place {
    :outside => "-"
    :start(copied) => copied.other_chapter else "own"
    :inside => "+"
  })

  shown.join(" ")
}

test places {
  "> [Q1] Date?"                => "own"
  "> [Q3] Pages?"               => "Chapter 1"
  "> *[q3]* NEW: pages"         => "Chapter 1"
  "> Ed asks: [Q4] Cut?"        => "Chapter 1"
  "> [Q\n> 4] C\nut?\nYes."     => "Chapter 1 + + -"
  "> [Q4] ???"                  => "Chapter 3"
  "> [Q4]\n> Title?"            => "own +"
  "> [Q3] As in\n> [Q1] Date?"  => "own +"
  "> [Q3] Pages? 4-9"           => "-"
  "> [Q1] 1987 or"              => "-"
  "> [Q11] 987 or 1978?"        => "-"
  "> [Q2] Pages?"               => "-"
  "> Q3 Pages?"                 => "-"
  "> [Q2] Source\n> for this?"  => "Chapter 1 +"
  "> [Q2] Source?\n\nFor this." => "own - -"
  "[Q2] Source\n\nfor this?"    => "Chapter 1 + +"
  "> [Q2] New source?"          => "Chapter 3"
}

test "any text can be searched" (before: Text, after: Text) {
  expect places("[Q4] Cut?\n{before}[Q3]{after}").starts_with("Chapter 1")
}
