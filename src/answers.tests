import ./chapter { Chapter }
import ./drafts { Part }

fn found(text: Str) -> Text {
  find(text, drafts.book()).answers.map(answer => "{answer.number}={answer.text}").join("; ")
}

const quoted = """
  On Monday, Ed <ed@press.example> wrote:
  > Dear Ann,
  >
  > [Q1] 1987 or 1978?
  >
  > [Q2] Is Smyth the Smith of
  > p. 2?
  >
  > Thank you,
  """

test "a label picks out a query" {
  line = each("Q3: yes", "q3:yes", " AQ3. yes", "Q3) yes", "Q3 - yes", "Q3 — yes", "Q3\u{a0}: yes")
  expect found("Hello,\n{line}\n\nBest,\nAnn") == "3=yes"
}

test "an answer runs to the end of its paragraph, or to the next label" {
  expect found("Q1: 1978,\r\nI think.\r\nQ2:\r\nYes.\r\n\r\nAnn\r\n{quoted}")
    == "1=1978, I think.; 2=Yes."
}

test "mentioning a query doesn't answer it" {
  line = each(
    "I'll look next week.",
    "Q3 is hard",
    "About Q3: not yet",
    "Q3:",
    "Q3.1: yes",
    "Q3-5: yes",
    "3: yes",
    "Q0: yes",
    "FAQ3: yes",
    "Q99999999999999999999: yes",
    "> Q3: yes",
    ">> Q3: yes",
  )
  expect found("{line}\n\nAnn\n\n{quoted}") == ""
}

test "an answer may be written into the quoted message" {
  expect found(quoted.replace("1978?\n>", "1978?\n\n1978.\n")) == "1=1978."
  expect found(quoted.replace("p. 2?\n>", "p. 2?\n>\nYes.\n\nHe is.\n")) == "2=Yes."
  expect found(quoted.replace("1978?", "1978?\nQ1: 1978.")) == "1=1978."
}

test "a remark below the quoted message answers nothing" {
  expect found("{quoted}\n\nI'll look next week.") == ""
  expect found("> [Q1] 1987 or 1978?\n\nI'll look at them all next week.") == ""
  expect found("> [Q1] 1987 or 1978?\n\nOne for now:\nQ2: Yes.\n\n> Thank you,") == "2=Yes."
}

test "a quoted line that was wrapped without its mark answers nothing" {
  expect found(quoted.replace("> p. 2?", each("p. 2?", "Q1: the same man?"))) == ""
}

// README.md gives this as a limit.
test "a line directly below a quoted query counts as its end, so the next paragraph is the answer" {
  expect found("> [Q1] When?\n1978.\n> Thank you,\n\nSee p. 1.\n\n> [Q2] Who?") == "1=See p. 1."
}

test "nothing counts in a signature, or in an earlier message that has no marks" {
  start = each(
    "-- ",
    "-----Original Message-----",
    "From: Ed <ed@press.example>",
    "*From:* Ed\n\n*Sent:* Monday",
    "De : Ed",
    "[Q1] Compare",
    "---------- Forwarded message ---------",
  )
  expect found("Q1: 1978.\n{start}\n\nQ2: could you say more?") == "1=1978."
}

test "a quoted text never answers anything" (text: Text) {
  expect found(text.lines().map(line => "> Q1: {line}\n> {line}").join("\n")) == ""
}

test "any text can be read" (text: Text) {
  first = find("Q1: yes\n\n{text}").answers[0]
  expect first.number == 1 and first.text == "yes"
  expect first.whole == "yes" or first.whole.starts_with("yes\n\n")
}

test "answers under another chapter's heading aren't this chapter's" {
  heading = each("Chapter 2", "*CHAPTER 2:*", "And for chapter 2:", "Preface")
  whole = "As in Chapter 2\n{each("", "\n")}{heading}"
  expect find("Chapter 12:\nQ1: {whole}\nQ2: No.", drafts.book()).answers
    == [Answer { number: 1, text: "As in Chapter 2", whole }]
}

test "a line that begins with another chapter's name is never part of an answer" {
  expect found("Q1: 1978.\nCh. 2 has it\nwrong.\nQ2: Yes.") == "1=1978."
  expect found("Q1:\nCh. 2 has it.") == ""
  expect found("> [Q1] When?\n\n1978.\nCh. 2 has it\nwrong.\n\n> Thank you,") == "1=1978."
  expect found("> [Q1] When?\n\nCh. 2 first.\n\nHume.\n\n> Thank you,") == ""
}

test "a remark below a quoted query turns, if it isn't that query's answer" {
  expect found("> [Q1] When?\n\nNow for chapter 2.\nQ2: Cut it.\n\n> Thank you,") == ""
  expect found("> [Q1] When?\n\n1978.\n\nNow for chapter 2.\n\n> Thank you,\nQ2: Cut it.")
    == "1=1978."
}

test "a name directly below a quoted line turns, and an unlabeled answer still counts" {
  line = each("Now for chapter 2.", "chapter 2 says?")
  expect found("> [Q1] When?\n{line}\n\n1978.\n\n> Thank you,\n\nQ2: Cut it.") == "1=1978."
}

test "turning back to this chapter doesn't make labels count again" {
  expect found("Ch. 2 first.\nQ1: Hume.\n\nChapter 1\nQ2: Yes.") == ""
}

fn passed_over_for(text: Str) -> Text? { find(text, drafts.book()).passed_over_for }

test passed_over_for {
  "Q1: As in the preface.\nCh. 2, then the preface\nQ2: No." => "Chapter 2"
  "Hello,\nthe preface is done.\nChapter 2\nQ2: No." => "Preface"
  "> [Q3] Pages?\nChapter 2 answers:\nQ1: Hume."     => "Chapter 2"
  "> [Q3] Pages?\nNow for chapter 2.\nQ1: Hume."     => "Chapter 2"
  "Q1: 1978.\n----- Ch. 2 -----\nQ1: Hume."          => "Chapter 2"
  "Q1: 1978.\n\nI'll do chapter 2 next week."        => none
  "Chapter 2\nQ1:"                                   => none
  "Chapter 2\n> Q1: Hume."                           => none
  "Chapter 2\n-- \nQ1: Hume."                        => none
  "Chapter 2\n-----Original Message-----\nQ1: Hume." => none
}

test "an unlabeled answer needs the quotation to go on before another chapter's heading" {
  heading = each("Chapter 2", "----- Ch. 2 -----")
  expect found("> [Q1] When?\n\nSoon.\n\n{heading}\n> [Q2] Cut?\n\nYes.\n\n> Thank you,") == ""
}

test "labeled answers are taken up to the first turn, and others up to the first heading" (
  parts: List<Part>,
) {
  expect find(drafts.write(parts), drafts.book()).answers.map(answer => answer.number)
    == drafts.answered(parts)
}

test "the editor's words, copied without marks below a line that introduces them, answer nothing" {
  start = each(
    "    On Monday, 1 March 2027 at 10:00:00 GMT, Ed <ed@press.example> wrote:",
    "________________________________\nОт: Ed <ed@press.example>\nОтправлено: 1 марта 2027 г. 10:00",
  )
  expect found("I'll look next week.\n\n{start}\n\n Q2: could you say more?") == ""
}

test "the line that introduces a quotation isn't an answer" {
  start = "On Mon, 1 Mar 2027 at 10:00, Ed <ed@press.example> wrote:"
  expect found("> [Q1] When?\nI don't know yet.\n\n{start}\n> Dear Ann,") == ""
}

// How mail programs introduce the message that's being replied to.
table Introduction | text: Str {
  english          | "On Mon, 1 Mar 2027 at 10:00, Ed Marsh <ed@press.example> wrote:"
  wrapped          | "On Mon, Mar 1, 2027 at 9:05\u{202f}AM Ed Marsh <ed@press.example>\nwrote:"
  cut_address      | "On Mon, Mar 1, 2027 at 9:05 AM Edward Marsh <\ned@press.example> wrote:"
  no_time          | "On Monday, March 1, 2027, Ed <ed@press.example> wrote:"
  danish           | "Den mandag den 1. marts 2027 kl. 10.00 skrev Ed <ed@press.example>:"
  no_address       | "On 3/1/27 10:00, Ed Marsh wrote:"
  german           | "Am Montag, 1. März 2027 um 10:00:00 MEZ hat Ed <ed@press.example> Folgendes geschrieben:"
  french           | "Le lundi 1 mars 2027 à 10:00:00 UTC+1, Ed <ed@press.example> a écrit\u{a0}:"
}

// What an earlier message with no marks mentions may be the author's, and closes nothing.
fn without_mentions(text: Str) -> Found { Found { ..find(text, drafts.book()), unanswered: Set() } }

test "nothing in an earlier message counts as the author's, however it's introduced" (
  own: List<Part>,
  earlier: List<Part>,
  introduction: Introduction,
  has_gap: Bool,
) {
  book = drafts.book()
  above = "{drafts.write(own)}{if has_gap { "\n" } else { "" }}"
  copied = "Dear Ann,\n\n{drafts.write(earlier)}"
  expect without_mentions("{above}{introduction.text}\n\n{copied}") == without_mentions(above)

  header =
    each("Lähettäjä: Ed <ed@press.example>\nLähetetty: 10.00", "发件人：Ed <ed@x>\n时间：10:00")
  expect without_mentions("{above}{header}\n\n{copied}") == without_mentions(above)

  marked = "{copied.lines().map(line => "> {line}\n").join("")}\nQ99: And below."
  expect find("{above}{introduction.text}\n{marked}", book) == find("{above}{marked}", book)
}

test "the author's own words may look like an introduction" {
  line = each(
    "On p. 3 Hume wrote:",
    "On p. 3.14 Hume wrote:",
    "In John 3:16 he wrote:",
    "Please ask Jo <jo@else.example>:",
    "Contact: Jo <jo@else.example>\nPhone: 555 0100",
  )
  expect found("{line}\n\nQ1: Yes.") == "1=Yes."
}

test "a turn is seen however its name was typed" {
  (heading, turn) = each(
    ("Author's Note", "\nAuthor’s Note"),
    ("Chapter 07", "And for chapter 7:"),
    ("Chapter 2", "And for chapter\u{a0}2:"),
    ("Chapter 2", "And for *chapter 2*:"),
  )
  expect find("Q3: Yes.\n{turn}\nQ1: Hume.", drafts.book([heading])) == Found {
    answers: [Answer { number: 3, text: "Yes.", whole: "Yes.\n{turn}" }],
    passed_over_for: heading,
    concerns: Set.of([heading]),
    unanswered: Set.of([1]),
  }
}

// Two ways to type what a reader takes for one name.
table Piece     | plain: Str | fancy: Str {
  word          | "tides"    | "TIDES"
  accent        | "é"        | "E\u{301}"
  apostrophe    | "'s"       | "’s"
  quotes        | " \"ebb\"" | " “ebb”"
  single_quotes | " 'ebb'"   | " ‘ebb’"
  dash          | "-9"       | "–9"
  long_dash     | " - a"     | " — a"
  space         | " b"       | "\u{a0} b"
}

test "a heading turns, whichever way it was typed in the book and in the reply" (
  pieces: List<(Piece, Bool, Bool)>,
  is_bold: Bool,
) {
  var title = "On", typed = "on"
  for (piece, is_fancy_in_book, is_fancy_in_reply) in pieces {
    title.add(if is_fancy_in_book { piece.fancy } else { piece.plain })
    typed.add(if is_fancy_in_reply { piece.fancy } else { piece.plain })
  }

  (heading, name) =
    each((title, typed), ("Chapter 07", "chapter\u{a0} 7"), ("Chapter 7", "Chapter 007"))
  line = "{each("", "And for ")}{if is_bold { "*{name}*" } else { name }}{each("", ":", "\u{a0}:")}"
  expect find("Q3: Yes.\n{line}\nQ1: Hume.", drafts.book([heading])) == Found {
    answers: [Answer { number: 3, text: "Yes.", whole: "Yes.\n{line}" }],
    passed_over_for: heading,
    concerns: Set.of([heading]),
    unanswered: Set.of([1]),
  }
}

test "a character that can't be seen is no answer, and hides no label" {
  expect found("> [Q1] When?\n\n\u{200b}\n\n> [Q2] Who?\n\nSmith.\n\n> Thank you,") == "2=Smith."
  expect found("Q1: \u{200b}\n\n\u{feff}Q2: Smith.") == "2=Smith."
}

test "a label in bold picks out its own query" {
  expect found("> [Q1] When?\n\n*Q2:* Smith.\n\n> Thank you,") == "2=Smith."
}

table Unseen       | text: Str {
  nothing          | ""
  zero_width_space | "\u{200b}"
  byte_order_mark  | "\u{feff}"
  direction_mark   | "\u{200e} "
  joiner           | " \u{2060}"
}

table Bold   | start: Str | colon: Str {
  plain      | ""         | ": "
  number     | "*"        | "*: "
  label      | "*"        | ":* "
  with_space | "*"        | ": *"
  double     | "**"       | ":** "
  stop       | "*"        | ".* "
  dash       | "*"        | "* - "
}

test "a reply is read as it looks, whatever can't be seen and whichever labels are in bold" (
  parts: List<Part>,
  unseen: [Unseen; 3],
  bold: Bold,
) {
  text = "{drafts.write(parts)}\n> [Q98] Why?\n\n> Thank you,\n\nQ99: \n"
  var dressed = ""
  for at, line in text.lines() {
    mark = unseen[at % 3].text
    shown = if line.starts_with("Q") {
      bold.start + line.replace(": ", bold.colon)
    } else {
      line.replace("> ", "> {mark}")
    }

    dressed.add("{mark}{shown}{mark}\n")
  }

  expect find(dressed, drafts.book()) == find(text, drafts.book())
}

// Two ways to type a word of a query, which have the same letters and digits.
table Word | loaded: Str | quoted: Str {
  plain    | "source"    | "SOURCE:"
  accent   | "café’s"    | "Cafe\u{301}'s"
  pages    | "4–9?"      | "4 - 9"
}

type Wording = List<Word> where 1 <= it.size <= 3
type Position = Int where 0 <= it <= 2

// What may come between two words of a quotation.
table Gap  | text: Str {
  space    | " "
  nothing  | ""
  marked   | "\n> "
  deeper   | " \n>> "
  unmarked | "\n"
  spaced   | "\n>\n> "
}

test "an answer below a quoted query is taken just if its own chapter has a query worded alike" (
  wordings: [Wording; 3],
  own: Position,
  pasted: Position,
  gaps: [Gap; 3],
  is_new: Bool,
) {
  var chapters = List<Chapter>()
  for at, wording in wordings {
    chapters.push(Chapter.new("{at + 1}"))
    _ = chapters[at].load_query(1, "p. 3", wording.map(word => word.loaded).join(" "))
  }

  var text = "Q2: Yes.\n\n> [Q1] {if is_new { "New: " } else { "" }}(p. 3)"
  var copied = List<Wording>()  // what's been quoted by the end of each line
  for at, word in wordings[pasted] {
    if at > 0 and gaps[at].text.has('\n') { copied.push(copy wordings[pasted][..at]) }
    text.add("{gaps[at].text}{word.quoted}")
  }

  copied.push(wordings[pasted])
  below = each("Hume.", "Q1: Hume.")
  read = find("{text}\n\n{below}\n\n> Thank you,", Outline(chapters), own)
  if wordings[own] == wordings[pasted] {
    expect read.passed_over_for is none
      and read.answers[0] == Answer { number: 2, text: "Yes.", whole: "Yes." }

    // A blank line ends the quoted query's paragraph, so only a label counts below that.
    is_missed = below == "Hume." and gaps[..wordings[own].size].has(:spaced)
    expect read.answers[1..]
      == if is_missed { [] } else { [Answer { number: 1, text: "Hume.", whole: "Hume." }] }
  } else {
    expect read.answers == [Answer { number: 2, text: "Yes.", whole: "Yes." }]
    first = [0, 1, 2].first_where(at => at != own and copied.has(wordings[at]))
    expect read.passed_over_for == first.map(at => chapters[at].heading())
  }
}

// The ways to begin a chapter's name with its number.
table Numbering | start: Str | end: Str {
  bare          | ""         | " "
  stop          | "0"        | ". "
  colon         | "Chapter " | ": "
  short         | "CH."      | " - "
}

test "a chapter with a number and a title is named in every way that a plain one is" (
  parts: List<Part>,
  numbering: Numbering,
) {
  titled = "{numbering.start}2{numbering.end}The Deluge"
  text = drafts.write(parts)
  read = find(text, drafts.book([titled, "Preface"]))
  plain = find(text, drafts.book())
  expect read.answers == plain.answers
  expect read.passed_over_for
    == plain.passed_over_for.map(name => name.replace("Chapter 2", titled))
}

test "a number means the plain chapter that has it, or else the first that was loaded" (
  numberings: [Numbering; 3],
  plain: Position?,
  own: Position,
) {
  var headings = List<Text>()
  for at, numbering in numberings {
    headings.push(
      if plain == at { "Chapter 2" } else { "{numbering.start}2{numbering.end}Part {at}" }
    )
  }

  meant = plain else 0
  read = find("Ch. 2\nQ1: Hume.", Outline { headings }, own)
  expect read.passed_over_for == if meant == own { none } else { some(headings[meant]) }
}

fn wholes(text: Str) -> Text {
  find(text, drafts.book()).answers.map(answer => answer.whole).join("|")
}

test wholes {
  "Q1: Use this:\r\n\r\n\r\n  One,\r\n\ttwo. \r\n\r\nAnn\r\n" => "Use this:\n\nOne,\ntwo.\n\nAnn"
  "*Q1:* A  b\rc\nQ2:\nD\n\nE\n\nQ3:\n\nF"                => "A  b\nc|D\n\nE"
  "Q1: A\n\nChapter 2\nQ1: Hume."                         => "A\n\nChapter 2"
  "> [Q1] When?\n\nA\n>\nB\n\n> Thank you,\n\nAnn"        => "A\n\nB"
  "Q1: A\n\nB\n\nOn 3/1/27 10:00, Ed wrote:\n> Dear Ann," => "A\n\nB"
  "Q1: A\n\nB\n-- \nAnn Lee"                              => "A\n\nB"
  "Q1: A\n___\nB_\n\n___\n\n_\nFrom: ed@x\n\nC"           => "A\n___\nB_"
  "Q1: ___\n\n___"                                        => "___"
}

test "a whole answer keeps a line break that's ignored in finding labels and names" {
  whole = each(
    "As in chapter\n2, near the end.",
    "the date should be 1978, as it is on the second page, and as I said in\nQ2. Sorry.",
  )
  expect wholes("Q1:{each(" ", "\n")}{whole}") == whole
}

// A line that may come below the start of an answer.
table Below | text: Str           | kept: Str           | ends_answer: Bool {
  words     | " It is  so.\u{a0}" | "It is  so."        | false
  blank     | " \u{200b}"         | ""                  | false
  rule      | "_____"             | "_____"             | false
  heading   | "Chapter 2"         | "Chapter 2"         | false
  divider   | "----- Ch. 2 -----" | "----- Ch. 2 -----" | false
  mention   | "About Q2: no."     | "About Q2: no."     | false
  label     | "Q2: No."           | ""                  | true
  bare      | "Q2:"               | ""                  | true
  quoted    | "> Thank you,"      | ""                  | true
  query     | "> [Q2] Who?"       | ""                  | true
  signature | "-- "               | ""                  | true
  earlier   | "From: ed@x"        | ""                  | true
}

test "a whole answer has each line down to the next label or quotation, or where reading stops" (
  lines: List<Below>,
  is_labeled: Bool,
) {
  start = if is_labeled { "Q1: Yes." } else { "> [Q1] When?\n\nYes." }
  below = lines.map(line => "{line.text}\n").join("")
  first = find("{start}\n{below}> Ed", drafts.book()).answers.first()

  // An unlabeled answer needs the quotation to go on below it.
  next = lines.first_where(line => line.ends_answer or line is :heading | :divider)
  if not is_labeled and next is some(line) and line is not :quoted | :query {
    expect first?.number != 1
    return
  }

  var kept = copy lines[..lines.find_where(line => line.ends_answer) else lines.size]
  while kept.last() is some(:blank | :rule) { _ = kept.pop() }
  var expected = "Yes.{kept.map(line => "\n{line.kept}").join("")}"
  while expected.contains("\n\n\n") { expected = expected.replace("\n\n\n", "\n\n") }
  expect first?.whole == expected
}

// A line that's like one of an earlier message's header.
table Field | text: Str                 | is_from: Bool | is_date: Bool {
  year      | "From: 1987"              | true          | false
  bold      | "*FROM:* Ed Marsh"        | true          | false
  bare      | "From:"                   | true          | false
  address   | "from : ed@press.example" | true          | false
  sent      | "Sent: Monday"            | false         | true
  dated     | "*Date:* 1 March"         | false         | true
  to        | "To: ann@home.example"    | false         | false
  sentence  | "Date of birth: 1950"     | false         | false
  word      | "Sent"                    | false         | false
  blank     | ""                        | false         | false
}

test "an answer has all its lines, down to a \"From:\" that has an address or a date below it" (
  lines: List<Field>,
) {
  var kept = "Change it", is_after_blank = false, has_header = false
  for at, line in lines {
    next = lines[at + 1..].first_where(later => later is not :blank)
    has_header = line.is_from and (line is :address or next?.is_date == true)
    if has_header { break }
    if line is not :blank {
      kept.add("{if is_after_blank { "\n" } else { "" }}\n{line.text}")
    }

    is_after_blank = line is :blank
  }

  below = lines.map(line => "{line.text}\n").join("")
  expect wholes("Q1: Change it\n{below}Q2: Yes") == if has_header { kept } else { "{kept}|Yes" }
}

fn may_be_cut_off(text: Str) -> Bool { find(text, drafts.book()).answers[0].may_be_cut_off }

test may_be_cut_off {
  "Q1: Use this:\nQ2: Yes."                                  => true
  "Q1: As in chapter 2:\nQ2: Yes."                           => true
  "Q1: Use\nthe chapter 2 version:\nQ2: Yes."                => true
  "Q1: Yes.\n\nAs in chapter 2, use this:\n> Ebb.\nQ2: Yes." => true
  "Q1: Use this:\n> Ebb.\n\nChapter 2 answers:\nQ1: Hume."   => true
  "Q1: Yes.\n\nChapter 2 answers:\nQ1: Hume."                => false
}

// What may come before a copy of a query, and whether that begins a line with ">" or without.
table Lead       | text: Str              | is_quoted: Bool? {
  same_line      | " "                    | none
  next_line      | "\n> "                 | true
  next_paragraph | "\n>\n> "              | true
  after_words    | "\n> and "             | true
  bold           | "\n>> *"               | true
  unmarked       | "\nand "               | false
  pasted         | "\n\nYou ask: "        | false
  after_name     | "\nas in chapter\n2, " | false
}

type Pasted = Int where 0 <= it <= 3
type Pastings = List<(Lead, Pasted)> where 1 <= it.size <= 3

fn book_of_questions() -> Outline {
  var chapters = [Chapter.new("1"), Chapter.new("2")]
  for at, wording in ["When?", "Who is it?", "Which pages?"] {
    _ = chapters[0].load_query(at + 1, "", wording)
  }

  _ = chapters[1].load_query(1, "", "Whose map?")
  Outline(chapters)
}

test "an unlabeled answer below a whole copy of a query closes no other" (
  pastings: Pastings,
  is_wrapped: Bool,
) {
  entries = ["[Q1] When?", "[Q2] Who is it?", "[Q3] Which pages?", "[Q1] Whose map?"]
  var text = "> [Q1] When?", is_quoted = true, is_all_quoted = true
  for at, (lead, pasted) in pastings {
    // A paragraph of the author's above the last copy would be an answer itself.
    if lead is :pasted and at + 1 < pastings.size { continue }
    text.add("{lead.text}{entries[pasted]}")
    is_quoted = lead.is_quoted else is_quoted
    is_all_quoted = is_all_quoted and is_quoted
  }

  if is_wrapped and is_quoted {
    text = "{text.cut_last(' ').0}\n> {text.cut_last(' ').1 else ""}"
  }

  last = pastings[pastings.size - 1].1
  read = find("{text}\n\nYes.\n\n> Thank you,", book_of_questions())
  expect read.answers.all(answer => last < 3 and answer.number == last + 1)
  if is_all_quoted and pastings.all(pasting => pasting.1 < 3) {
    expect read == Found { answers: [Answer { number: last + 1, text: "Yes.", whole: "Yes." }] }
  }
}

test "labels count directly below two queries on one line" {
  read = find("> [Q1] When? [Q2] Who is it?\nQ1: 1978.\nQ2: Smith.", book_of_questions())
  expect read.answers.map(answer => answer.number) == [1, 2]
}
