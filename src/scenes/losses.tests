// A new answer is pointed out if the sheet may lack its formatting, or its ending.
import server/scenarios
import ../main { output, with_sent_book }
import ./mail { check_line, html_reply, no_answer, read_mail, reply_to, sent_id, two_part_reply }

const formatted = "it has struck-out, raised or lowered text"

test "a new answer whose formatting is lost is pointed out" with scenarios {
  with_sent_book(() => {
    expect read_mail([
      html_reply(sent_id(0), "<div>Q1: He was <s>not</s> there.</div>", id: 1),
      html_reply(
        sent_id(2),
        "<div>Q3: About 10<sup>6</sup> tonnes.</div><div><br></div><div>Q2 is hard.</div>",
        id: 2,
      ),
      two_part_reply(
        sent_id(1),
        "Q1: Smith Jones took it.",
        `<p>Q1: <span style="text-decoration: line-through">Smith</span> Jones took it.</p>`,
        id: 3,
      ),
      html_reply(sent_id(3), "<p>Q1: 4<sup>th</sup> May 2025.</p>", id: 4),
    ]) == """
      Chapter 1: Q1 answered: He was not there.
      Chapter 3: Q3 answered: About 106 tonnes.
      Chapter 2: Q1 answered: Smith Jones took it.
      Preface: Q1 answered: 4th May 2025.
      {check_line("Chapter 1", formatted)}
      {check_line("Chapter 3", "it may also answer Q2")}
      {check_line("Chapter 3", formatted)}
      {check_line("Chapter 2", formatted)}
      Read 4 messages, and found 4 new answers.
      """
    expect output("read in.mbox") == """
      {check_line("Chapter 3", "it may also answer Q2")}
      Read 4 messages, and found 0 new answers.
      """
  })
}

// A way to mark up some text, and what a reader then sees.
table Markup    | start: Str                                  | end: Str                | is_struck: Bool | is_shifted: Bool {
  bold          | "<b>"                                       | "</b>"                  | false           | false
  small         | "<small>"                                   | "</small>"              | false           | false
  underlined    | `<span style="text-decoration: underline">` | "</span>"               | false           | false
  unruled       | `<span class="line-through">`               | "</span>"               | false           | false
  after_empty   | `<s></s><sup> </sup><img style="text-decoration: line-through">` | "" | false           | false
  after_comment | "<!-- <s>not</s> -->"                       | ""                      | false           | false
  s             | "<S>"                                       | "</S>"                  | true            | false
  strike        | "<strike>"                                  | "</strike>"             | true            | false
  deleted       | "<del>"                                     | "</del>"                | true            | false
  styled        | `<font style="TEXT-DECORATION: underline line-through">` | "</font>"  | true            | false
  long_styled   | `<i style="color: red; text-decoration-line: line-through">` | "</i>" | true            | false
  ruled         | `<span class="big gone">`                   | "</span>"               | true            | false
  raised        | "<sup>"                                     | "</sup>"                | false           | true
  lowered       | "<sub>"                                     | "</sub>"                | false           | true
}

table Marked | source: Str | is_seen: Bool | is_ordinal: Bool {
  word       | "not"       | true          | false
  digit      | "6"         | true          | false
  longer     | "the"       | true          | false
  blank      | "&nbsp;"    | false         | false
  first      | "st"        | true          | true
  second     | "nd "       | true          | true
  third      | "&#114;d"   | true          | true
  fourth     | "<u>t</u>h" | true          | true
}

type MarkedPieces = List<(Markup, Markup?, Marked)> where it.size <= 3

test "a new answer is pointed out just if its reply shows text that's struck out, raised or lowered" (
  pieces: MarkedPieces,
  is_quoted: Bool,
  has_plain_version: Bool,
) with scenarios {
  var source = "<style>.gone \{ text-decoration: line-through }</style><p>Q1: Yes.</p>"
  var is_lost = false
  if is_quoted { source.add("<blockquote>") }
  for (outer, drawn, marked) in pieces {
    inner = drawn else Markup.bold
    source.add("10{outer.start}{inner.start}{marked.source}{inner.end}{outer.end} or so. ")
    is_struck = outer.is_struck or inner.is_struck
    is_shifted = outer.is_shifted or inner.is_shifted
    if marked.is_seen and (is_struck or (is_shifted and not marked.is_ordinal)) { is_lost = true }
  }

  with_sent_book(() => {
    mail = if has_plain_version {
      two_part_reply(sent_id(3), "Q1: Yes.", source, id: 1)
    } else {
      html_reply(sent_id(3), source, id: 1)
    }

    warning = if is_lost { "{check_line("Preface", formatted)}\n" } else { "" }
    expect read_mail([mail])
      == "Preface: Q1 answered: Yes.\n{warning}Read 1 message, and found 1 new answer."
  })
}

fn cut_off_line(heading: Str, number: Int) -> Text {
  check_line(heading, "its answer to Q{number} may be cut off")
}

pub fn replacement_replies() -> List<Text> {
  dates = "Q1: Please change the dates\nFrom: 1987\nTo: 1978"
  indented = `<blockquote style="margin:0 0 0 40px;border:none">Hume, Essays, p. 4.</blockquote>`
  spaced = "<div>Q3: Make it:</div><div><br></div><div>The tide turned.</div>"
  [
    reply_to(sent_id(0), "{dates}\n\nFrom: Ed Marsh\nSent: Monday\n\nDear Ann Lee,", id: 1),
    html_reply(sent_id(2), "<div>Q2: Use this:</div>{indented}{spaced}", id: 2),
  ]
}

test "replacement text is kept, or else its answer is pointed out" with scenarios {
  with_sent_book(() => {
    expect read_mail(replacement_replies()) == """
      Chapter 1: Q1 answered: Please change the dates From: 1987 To: 1978
      Chapter 3: Q2 answered: Use this:
      Chapter 3: Q3 answered: Make it:
      {cut_off_line("Chapter 3", 2)}
      Read 2 messages, and found 3 new answers.
      """
    expect output("read in.mbox") == "Read 2 messages, and found 0 new answers."
  })
}

// An answer in HTML, and whether the part of it that's read ends with a colon.
table Replacement | source: Str                              | is_cut_off: Bool {
  complete        | "Use this: ebb."                         | false
  continued       | "Use this:<p>Ebb.</p>"                   | false
  above_quotation | "Yes.<blockquote>Dear Ann,</blockquote>" | false
  indented        | "Use this:<blockquote>Ebb.</blockquote>" | true
  indented_later  | "Yes.<p>But use this:&nbsp;</p><blockquote>Ebb.</blockquote>" | true
  above_rule      | "Use this:<br>____"                      | true
  missing         | "Use this:"                              | true
}

test "each new answer that ends with a colon gets a line, after any others about its reply" (
  drawn: [Replacement?; 3],
  has_formatting: Bool,
  has_stray_answer: Bool,
) with scenarios {
  var source = if has_formatting { "<p>m<sup>2</sup></p>" } else { "" }
  var cut_off = List<Text>()
  for at, given in drawn {
    replacement = given else continue
    source.add("<div>Q{at + 1}: {replacement.source}</div>")
    if replacement.is_cut_off { cut_off.push(cut_off_line("Chapter 3", at + 1)) }
  }

  has_answer = drawn.any(given => given is not none)
  var expected = List<Text>()
  if has_stray_answer {
    source.add("<p>Q8: Use this:</p>")
    if drawn.has(none) {
      expected.push(check_line("Chapter 3", "it answers Q8, which it wasn't asked"))
    }
  } else if not has_answer {
    expected.push(check_line("Chapter 3", no_answer))
  }

  if has_formatting and has_answer { expected.push(check_line("Chapter 3", formatted)) }
  with_sent_book(() => {
    report = read_mail([html_reply(sent_id(2), source, id: 1)])
    expect report.lines().filter(line => line.contains("check the reply")).join("\n")
      == (expected + cut_off).join("\n")
    expect not output("read in.mbox").contains("cut off")
  })
}
