// The editor's own `close`, `answer` and `reopen`.
import server/scenarios { read_file }
import ../main { chase_daily, complaint, listed_answers, output, with_book }
import ./mail { read_mail, reply_to, sent_id }

test "a query that the editor closes isn't sent or chased" with scenarios {
  with_book(() => {
    expect output("close 1 Q2") == "Chapter 1: Q2 is closed."
    expect output("close Preface 1") == "Preface: Q1 is closed."
    expect output("send") == "Sent the first message for Chapter 1 (Q1)."
    _ = output("close 1 1")
    expect chase_daily(1, 8) == []
    expect complaint("close 1 9") == "Chapter 1 has no query 9"
    expect complaint("reopen 1 x") == "Chapter 1 has no query x"
  })
}

test "a reopened query is chased until there's a new answer" with scenarios {
  with_book(() => {
    _ = output("send Preface")
    stalling = [
      reply_to(sent_id(0), "Q1: I'll check."),
      reply_to(sent_id(0), "Q1: Still checking."),
    ]
    _ = read_mail(stalling)
    expect output("reopen Preface Q1") == "Preface: Q1 is open."
    expect chase_daily(1, 8) == [7]
    expect read_mail(stalling + [reply_to(sent_id(1), "Q1: May.")]).contains("Q1 answered: May.")
    expect chase_daily(9, 14) == []
  })
}

test "the editor's answer closes a query, and is shown as the editor's" with scenarios {
  with_book(() => {
    expect output("SMTP= answer 1 Q2 ' Yes (by phone)\u{a0}'")
      == "Chapter 1: Q2 answered: Yes (by phone)"
    expect output("send 1") == "Sent the first message for Chapter 1 (Q1)."
    expect output("answer -- 1 2 '- No,\n\nsorry.'") == "Chapter 1: Q2 answered: - No,\n\nsorry."
    expect listed_answers() == "Editor: Yes (by phone)|Editor: - No, sorry."
  })
}

test "a blank answer, or one to a query that isn't there, is refused" with scenarios {
  with_book(() => {
    before = read_file("chaser-data/book.json")
    for text in ["", " \n\t", "\u{a0}\u{200b}"] {
      expect complaint("answer 1 Q1 '{text}'") == "the answer is blank"
    }

    expect complaint("answer 1 Q9 Yes") == "Chapter 1 has no query Q9"
    expect complaint("answer 9 Q1 Yes") == "there's no chapter called 9"
    expect read_file("chaser-data/book.json") == before
  })
}

test "an answer is added again unless it's the last one, the editor's, and standing"
    with scenarios {
  with_book(() => {
    _ = output("send 1")
    for _ in 0..2 {
      expect output("answer 1 Q1 1978") == "Chapter 1: Q1 answered: 1978"
    }

    expect listed_answers() == "Editor: 1978"

    // This reply has no Message-ID, and still isn't taken for the editor's answer.
    expect read_mail([reply_to(sent_id(0), "Q1: 1978")]).ends_with("found 1 new answer.")
    _ = output("answer 1 Q1 1978")
    _ = output("reopen 1 Q1")
    _ = output("answer 1 Q1 1978")
    expect listed_answers() == "Editor: 1978|Reply: 1978|Editor: 1978|Editor: 1978"
  })
}
