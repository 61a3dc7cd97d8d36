// The author's signature isn't an answer.
import unicode
import server/scenarios { write_file }
import ../main { config_json, output, with_sent_book }
import ./mail { check_line, no_answer, read_mail, reply_to, sent_id }

test "a signature closes no query" with scenarios {
  with_sent_book(() => {
    expect read_mail([
      reply_to(sent_id(2), "Q1: Cut it.\nQ2:\nQ3:\nAnn", id: 2),
      reply_to(sent_id(1), "Q1: Ann Lee\nQ2:\nAnn Lee drew it.", id: 3),
      reply_to(sent_id(3), "> [Q1] Date, please?\n\nAnn Lee\n\n> Thank you,\n> Ed Marsh", id: 4),
    ]) == """
      Chapter 3: Q1 answered: Cut it.
      Chapter 2: Q1 answered: Ann Lee
      Chapter 2: Q2 answered: Ann Lee drew it.
      {check_line("Chapter 3", "it may also answer Q2, Q3")}
      {check_line("Preface", no_answer)}
      Read 3 messages, and found 3 new answers.
      """
  })
}

table Author | name: Str           | first_word: Str {
  usual      | "Ann Lee"           | "Ann"
  single     | "Zoë"               | "Zoë"
  long       | " Mary  de la Tour" | "Mary"
}

table Signed  | text: Str              | is_only_name: Bool {
  full        | "NAME"                 | true
  first       | "FIRST"                | true
  spaced      | "\u{a0}FIRST \u{200b}" | true
  above_rule  | "NAME\n________"       | true
  sentence    | "NAME drew it."        | false
  two_lines   | "FIRST\ndrew it."      | false
  longer_word | "FIRSTa"               | false
  other       | "Ed"                   | false
}

table Placing      | above: Str                 | below: Str {
  on_label_line    | "Q1: "                     | ""
  below_label      | "Q1:\n"                    | ""
  below_bold_label | "*Q1:* \n"                 | "\n\nP.S. More soon."
  below_query      | "> [Q1] Date, please?\n\n" | "\n\n> Thank you,"
}

test "a first paragraph is an answer unless it's only the author's name, on a line of its own" (
  author: Author,
  signed: Signed,
  placing: Placing,
  is_upper: Bool,
) with scenarios {
  typed = signed.text.replace("NAME", author.name).replace("FIRST", author.first_word)
  text = "{placing.above}{if is_upper { unicode.upper(typed) } else { typed }}{placing.below}"
  with_sent_book(() => {
    write_file("chaser.json", config_json.replace("Ann Lee", author.name))
    report = read_mail([
      reply_to(sent_id(3), text, id: 1, headers: ["Content-Type: text/plain; charset=utf-8"]),
    ])
    is_answer = placing is :on_label_line or not signed.is_only_name
    expect report.starts_with(
      if is_answer { "Preface: Q1 answered: " } else { check_line("Preface", no_answer) }
    )
    expect output("status").contains("Preface") == not is_answer
  })
}
