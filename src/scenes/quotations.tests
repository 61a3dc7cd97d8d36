// Which query an answer is for, if it's written into the quoted message.
import server/scenarios
import ../main { output, with_queries, with_sent_book }
import ./mail { read_mail, reply_to, sent_id }

test "a quotation that was edited, or that both chapters have, goes by its number" with scenarios {
  with_sent_book(() => {
    text = "> [Q1] ... or 1978?\n\n1978.\n\n> [Q3] Page numbers?\n\npp. 4-9.\n\n> Thank you,\n> Ed"
    expect read_mail([reply_to(sent_id(0), text)]) == """
      Chapter 1: Q1 answered: 1978.
      Chapter 1: Q3 answered: pp. 4-9.
      Read 1 message, and found 2 new answers.
      """
  })
}

test "a query that mentions another is answered below its quotation, however that's wrapped"
    with scenarios {
  with_queries("chapter,number,query\n1,1,Same man as in [Q2] below?\n1,2,Smyth?", () => {
    _ = output("send")
    text = "> [Q1] Same man as in\n> [Q2] below?\n\nYes.\n\n> Thank you,"
    expect read_mail([reply_to(sent_id(0), text)])
      == "Chapter 1: Q1 answered: Yes.\nRead 1 message, and found 1 new answer."
  })
}

test "an answer below two quoted queries on one line closes the second" with scenarios {
  with_sent_book(() => {
    quoted = "> [Q1] (p. 3) 1987 or 1978? [Q2] Is Smyth the Smith of p. 2?"
    expect read_mail([reply_to(sent_id(0), "{quoted}\n\nYes.\n\n> [Q3] Page numbers?", id: 1)])
      == "Chapter 1: Q2 answered: Yes.\nRead 1 message, and found 1 new answer."
  })
}
