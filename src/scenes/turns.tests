// A reply that turns to another chapter closes nothing after that, and is pointed out.
import server/scenarios
import ../drafts { Part }
import ../main { four_chapters_csv, output, with_book, with_queries, with_sent_book }
import ./mail { check_line, read_mail, reply_to, sent_id }

fn turn_line(heading: Str, from: Str = "Chapter 1") -> Text {
  check_line(from, "it turns to {heading}, and the answers after that weren't taken")
}

test "an answer meant for another chapter closes nothing in this one" with scenarios {
  with_book(() => {
    _ = output("send")
    _ = read_mail([reply_to(sent_id(0), "Chapter 1\nQ2: Yes.\n\nPreface\nQ1: May.")])
    expect output("status").contains("Q1  open  chased 0 times  (p. 3)")
    expect output("status").contains("Open: 2 of 3 queries")
  })
}

test "answers after a turn to another chapter close nothing" with scenarios {
  turn = each("\nChapter 2 answers:", "\nCh. 2", "\nNow for chapter 2.", "Ch. 2 (The Flood)")
  with_sent_book(() => {
    report = read_mail([reply_to(sent_id(0), "Q3: pp. 4-9.\n{turn}\nQ1: Hume.\nQ2: Cut it.")])
    expect report.starts_with("Chapter 1: Q3 answered: pp. 4-9.\n")
    expect output("status").contains("Chapter 1: 2 of 3 open")
    expect output("status").contains("Open: 9 of 10 queries")
  })
}

test "answers below a titled chapter's number close nothing in this one" with scenarios {
  rows = four_chapters_csv.replace("\n1,", "\n1 Ebb,").replace("\n2,", "\n2 The Flood,")
  with_queries(rows, () => {
    _ = output("send")
    expect read_mail([reply_to(sent_id(0), "Q3: pp. 4-9.\n\nChapter 2\nQ1: Hume.\nQ2: Cut it.")])
      == """
        1 Ebb: Q3 answered: pp. 4-9.
        {turn_line("2 The Flood", from: "1 Ebb")}
        Read 1 message, and found 1 new answer.
        """
  })
}

test "an answer below another chapter's quoted query closes nothing in this one" with scenarios {
  with_sent_book(() => {
    text = """
      Q3: pp. 4-9.

      > [Q1] (p. 30) Source for this
      > quotation?

      Hume.

      > [Q2] OK to cut?

      Cut it.
      """
    expect read_mail([reply_to(sent_id(0), text)]) == """
      Chapter 1: Q3 answered: pp. 4-9.
      {turn_line("Chapter 2")}
      Read 1 message, and found 1 new answer.
      """
  })
}

test "a mention in an answer isn't a turn, and a turn hides no unlabeled answer" with scenarios {
  with_sent_book(() => {
    text = """
      Chapter 1 answers, as I have no chapter 20 yet:

      Q1: 1978, the date that I
      also give in chapter 2, near the end.
      Q2: Smith.

      I'll do chapter 2 next week.

      Ann
      """
    inline =
      "Answers below, with chapter 2 to follow.\n\n> [Q3] Page numbers?\n\npp. 4-9.\n\n> Thank you,"
    expect read_mail([reply_to(sent_id(0), text), reply_to(sent_id(0), inline)]) == """
      Chapter 1: Q1 answered: 1978, the date that I also give in chapter 2, near the end.
      Chapter 1: Q2 answered: Smith.
      Chapter 1: Q3 answered: pp. 4-9.
      Read 2 messages, and found 3 new answers.
      """
  })
}

test "the editor is told once of a reply whose answers were passed over" with scenarios {
  turn = each("\nChapter 2", "\nChapter 2 answers:", "Ch. 2 (The Flood)")
  with_sent_book(() => {
    expect read_mail([reply_to(sent_id(0), "Q3: pp. 4-9.\n{turn}\nQ1: Hume.\nQ2: Cut it.")]) == """
      Chapter 1: Q3 answered: pp. 4-9.
      {turn_line("Chapter 2")}
      Read 1 message, and found 1 new answer.
      """
    expect output("chase in.mbox").starts_with("{turn_line("Chapter 2")}\nRead 1 message")
  })
}

test "the first chapter that's named is given, in place of \"no answer was found\"" with scenarios {
  with_sent_book(() => {
    text = "I began with the preface, and will do chapter 2 later.\n\nQ1: 3 May 2023."
    expect read_mail([reply_to(sent_id(0), text)])
      == "{turn_line("Preface")}\nRead 1 message, and found 0 new answers."
  })
}

test "a turn is pointed out until both chapters have dropped out" with scenarios {
  with_sent_book(() => {
    text = "Q1: 1978.\nQ2: Smith.\nQ3: pp. 4-9.\n\nPreface\nQ1: 3 May 2023."
    expect read_mail([reply_to(sent_id(0), text)]) == """
      Chapter 1: Q1 answered: 1978.
      Chapter 1: Q2 answered: Smith.
      Chapter 1: Q3 answered: pp. 4-9.
      {turn_line("Preface")}
      Read 1 message, and found 3 new answers.
      """
    expect output("close Preface Q1") == "Preface: Q1 is closed."
    expect output("read in.mbox") == "Read 1 message, and found 0 new answers."
  })
}

test "a turn is pointed out while a chapter that's named after it is open" with scenarios {
  second = each(
    "Chapter 2",
    "As with the preface, so with chapter\n2.",
    "> [Q1] (p. 30) Source for this quotation?",
  )
  with_sent_book(() => {
    _ = output("close Preface Q1")
    first = "Q1: 1978.\nQ2: Smith.\nQ3: pp. 4-9.\n\nI sent the preface yesterday."
    expect read_mail([reply_to(sent_id(0), "{first}\n\n{second}\nQ1: Hume.")]) == """
      Chapter 1: Q1 answered: 1978.
      Chapter 1: Q2 answered: Smith.
      Chapter 1: Q3 answered: pp. 4-9.
      {turn_line("Preface")}
      Read 1 message, and found 3 new answers.
      """
    for number in 1..=3 { _ = output("close 2 {number}") }
    expect output("read in.mbox") == "Read 1 message, and found 0 new answers."
  })
}

test "any reply whose answers are passed over is pointed out, while a chapter in it is open" (
  parts: List<Part>,
  is_done: [Bool; 3],
  ends_with_copy: Bool,
) with scenarios {
  with_sent_book(() => {
    for at, (name, count) in [("1", 3), ("2", 3), ("Preface", 1)] {
      if not is_done[at] { continue }
      for number in 1..=count { _ = output("close {name} {number}") }
    }

    ending = if ends_with_copy { "> [Q2] OK to cut?" } else { "" }
    first = read_mail([reply_to(sent_id(0), drafts.write(parts) + ending, id: 1)])
    second = output("read in.mbox")
    copied: List<Text> = if ends_with_copy { ["Chapter 2"] } else { [] }
    concerned = ["Chapter 1"] + parts.flat_map(part => part.names()) + copied
    status = output("status")  // It lists only the chapters that have an open query.
    is_open = concerned.any(heading => status.contains("{heading}:"))
    var turn = copied.first()
    for at, part in parts {
      heading = part.turns_to() else continue
      if ends_with_copy or parts[at..].any(later => later is :labeled(_)) { turn = heading }
      break
    }

    is_answerless = drafts.answered(parts).is_empty()
    for (report, is_given) in [(first, is_open or is_answerless), (second, is_open)] {
      expect report.lines().filter(line => line.contains("it turns to")).join("\n")
        == if is_given and turn is some(heading) { turn_line(heading) } else { "" }
    }
  })
}
