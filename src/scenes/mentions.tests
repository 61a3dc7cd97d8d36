// A reply is pointed out if it mentions an open query and gives no answer to it.
import server/scenarios
import ../main { OneToThree, output, with_sent_book }
import ./mail { check_line, read_mail, reply_to, sent_id }

test "a reply that's only partly read is pointed out, while what it mentions is open"
    with scenarios {
  with_sent_book(() => {
    expect read_mail([reply_to(sent_id(0), "Q1: 1978.\n[Q2] Smith.\nQ3: pp. 4-9.")]) == """
      Chapter 1: Q1 answered: 1978.
      {check_line("Chapter 1", "it may also answer Q2, Q3")}
      Read 1 message, and found 1 new answer.
      """
    _ = output("close 1 Q2")
    expect output("chase in.mbox")
      .starts_with("{check_line("Chapter 1", "it may also answer Q3")}\nRead 1")
    _ = output("close 1 Q3")
    _ = output("reopen 1 Q1")
    expect output("read in.mbox") == "Read 1 message, and found 0 new answers."
  })
}

test "a copy of a query doesn't mention it, and a later reply may settle one that's mentioned"
    with scenarios {
  with_sent_book(() => {
    inline = """
      I'll look up Q2 today.

      > [Q1] (p. 3) 1987 or 1978?

      1978.

      > [Q3] Page numbers?

      pp. 4-9.

      Ann
      """
    above_copy = """
      Q2: Smith.

      -----Original Message-----
      From: Ed Marsh <ed@press.example>

      [Q1] (p. 3) 1987 or 1978?

      [Q2] Is Smyth the Smith of p. 2?

      [Q3] Page
      numbers?

      Thank you,
      Ed Marsh
      """
    expect read_mail([reply_to(sent_id(0), inline), reply_to(sent_id(0), above_copy)]) == """
      Chapter 1: Q1 answered: 1978.
      Chapter 1: Q2 answered: Smith.
      {check_line("Chapter 1", "it may also answer Q3")}
      Read 2 messages, and found 2 new answers.
      """
  })
}

// Something that a reply may have, about the query "[Q#] WORDING".
table Passage | text: Str                                | mentions: Bool | answers: Bool | stops_reading: Bool {
  labeled     | "Q#: Yes."                               | true           | true          | false
  inline      | "> [Q#] WORDING\n\nYes.\n\n> Thank you," | true           | true          | false
  crowded     | "> [Q#] WORDING\nYes.\n>\n> Thank you,"  | true           | false         | false
  remark      | "I'd say yes to (aq#)."                  | true           | false         | false
  bracketed   | "[Q#] Yes."                              | true           | false         | true
  extended    | "[Q#] WORDING Yes."                      | true           | false         | true
  pasted      | "[Q#] New:\nWORDING"                     | false          | false         | true
  quoted      | "> [Q#] Like Q#?\n>\n> Thank you,"       | false          | false         | false
  rewrapped   | "> [Q#]\nWORDING\n>\n> Thank you,"       | false          | false         | false
  lookalike   | "See FAQ#, Q#a and p. #."                | false          | false         | false
  signature   | "-- "                                    | false          | false         | true
}

type Passages = List<(Passage, OneToThree)> where it.size <= 6

test "the editor is told of each reply that mentions an open query and gives no answer to it" (
  replies: [Passages; 2],
  closed: OneToThree?,
) with scenarios {
  wordings: List<Text> = ["(p. 3) 1987 or 1978?", "Is Smyth the Smith of p. 2?", "Page numbers?"]
  with_sent_book(() => {
    if closed is some(number) { _ = output("close 1 {number}") }
    var mail = List<Text>(), meant = List<(Set<Int>, Set<Int>)>()
    for passages in replies {
      var text = "", mentioned = Set<Int>(), answered = Set<Int>(), is_read = true
      for (passage, number) in passages {
        text.add(passage.text.replace("#", "{number}").replace("WORDING", wordings[number - 1]))
        text.add("\n\n")
        if passage.mentions { mentioned.add(number) }
        if passage.answers and is_read { answered.add(number) }
        if passage.stops_reading { is_read = false }
      }

      mail.push(reply_to(sent_id(0), text))
      meant.push((mentioned, answered))
    }

    open = [1, 2, 3].filter(number => closed != number and not meant.any(one => one.1.has(number)))
    var expected = List<Text>()
    for (mentioned, answered) in meant {
      labels = open.filter(number => mentioned.has(number)).map(number => "Q{number}")

      // These replies have no Message-ID, so that's said even if the chapter is done.
      if answered.is_empty() {
        expected.push(check_line("Chapter 1", "no answer was found in it"))
      } else if not labels.is_empty() {
        expected.push(check_line("Chapter 1", "it may also answer {labels.join(", ")}"))
      }
    }

    expect read_mail(mail).lines().filter(line => line.contains("check the reply")).join("\n")
      == expected.join("\n")
  })
}
