// Reading a reply again leaves one answer, the longest, and never undoes a `reopen`.
import server/scenarios { read_file, write_file }
import ../main { listed_answers, output, with_book, with_sent_book }
import ./cut_exports { cut_short }
import ./losses { replacement_replies }
import ./mail { read_mail, reply_to, sent_id }

test "an answer that was cut at a line's end gives way to the whole one" with scenarios {
  with_sent_book(() => {
    unchanged = reply_to(sent_id(0), "Q2: No change\nis needed.", id: 3)
    pages = reply_to(sent_id(0), "Q3: pp. 104-119.", id: 4)
    _ = read_mail([unchanged.trim_suffix("is needed.\n\n")])
    _ = read_mail(replacement_replies())
    expect read_mail(replacement_replies() + [unchanged, pages.trim_suffix("9.\n\n")]) == """
      Chapter 1: Q2 answered: No change is needed.
      {cut_short}
      Read 3 messages, and found 1 new answer.
      """
    expect read_mail(replacement_replies() + [unchanged, pages])
      == "Chapter 1: Q3 answered: pp. 104-119.\nRead 4 messages, and found 1 new answer."
    expect output("handover one.csv --dry-run") == """
      chapter,number,location,query,state,answer
      1,1,p. 3,1987 or 1978?,new,"Author: Please change the dates
      From: 1987
      To: 1978"
      1,2,,Is Smyth the Smith of p. 2?,new,"Author: No change
      is needed."
      1,3,,Page numbers?,new,Author: pp. 104-119.
      3,2,,Source?,new,Author: Use this:
      3,3,,Please reword.,new,"Author: Make it:

      The tide turned."
      Dry run: 5 new, 0 revised, 0 withdrawn.
      """
  })
}

// What may follow the start of an answer, in quoted-printable, where "=" hides a line break.
table Sequel  | text: Str {
  same_word   | "=\n9"
  next_line   | "\nor so"
  paragraph   | "\n\nAnn"
  begun_alike | "\nQ1: pp. 104-11\n\nOr see note #"
  longer      | "\nQ1: pp. 104-11#"
  other       | "\nQ1: See note #"
  next_query  | "\nQ2: See note #"
}

type Sequels = List<Sequel> where it.size <= 5
type Cuts = List<u8> where it.size <= 4

test "however a reply is cut at its lines' ends, the sheet is as if only the longest had been read" (
  sequels: Sequels,
  cuts: Cuts,
  is_set_aside: Bool,
) with scenarios {
  with_sent_book(() => {
    headers: List<Text> = ["Content-Transfer-Encoding: quoted-printable"]
    var text = "Q1: pp. 104-11"
    for at, sequel in sequels { text.add(sequel.text.replace("#", "{at}")) }
    body = text.lines()
    ends = cuts.map(cut => Int(cut) % body.size + 1) + [body.size]
    exports = ends.map(end => reply_to(sent_id(0), body[..end].join("\n"), id: 1, headers: headers))
    before = read_file("chaser-data/book.json") else ""
    _ = read_mail(exports.last_items(1))
    expected = output("handover one.csv --dry-run")

    write_file("chaser-data/book.json", before)
    for at, export in exports + exports {
      report = read_mail([export.trim_suffix("\n")])
      if at >= exports.size { expect report.ends_with("found 0 new answers.") }
      if is_set_aside and at == 0 { _ = output("reopen 1 Q1") }
    }

    if is_set_aside {
      expect output("status").contains("Q1  open")
    } else {
      expect output("handover one.csv --dry-run") == expected
    }
  })
}

test "a reply's own answers are all kept, even if one is the start of another" with scenarios {
  (first, second) = each(("p. 12", "p. 123"), ("p. 123", "p. 12"), ("No.", "No. Sorry, yes."))
  with_sent_book(() => {
    mail = [reply_to(sent_id(0), "Q1: {first}\nQ1: {second}", id: 1)]
    expect read_mail(mail).ends_with("found 2 new answers.")
    expect read_mail(mail).ends_with("found 0 new answers.")
    expect listed_answers() == "Reply: {first}|Reply: {second}"
  })
}

test "an answer that an export cut short doesn't close a reopened query once it's whole"
    with scenarios {
  with_book(() => {
    _ = output("send")
    stalling = reply_to(sent_id(0), "Q1: I'll check\nnext week.", id: 1)
    expect read_mail([stalling.trim_suffix("next week.\n\n")]).contains("answered: I'll check\n")
    _ = output("reopen 1 Q1")
    expect read_mail([stalling]) == "Read 1 message, and found 0 new answers."
  })
}

test "an old answer doesn't close a reopened query when a turn has come to shorten it"
    with scenarios {
  with_book(() => {
    _ = output("send")
    stalling = reply_to(sent_id(0), "Q1: I'll check.\nCh. 2 is on its way.", id: 1)
    expect read_mail([stalling]).contains("Q1 answered: I'll check. Ch. 2 is on its way.")
    _ = output("reopen 1 Q1")

    write_file("more.csv", "chapter,number,query\n2,1,Source?\n")
    _ = output("load more.csv")
    expect read_mail([stalling]) == "Read 1 message, and found 0 new answers."
  })
}
