// Which replies count, and for which chapter.
import server/scenarios { write_file }
import ../main { config_json, output, with_book }
import ./mail { inbox, mail_from, read_mail, reply_to, sent_id }

test "a reply answers the queries that it names, in its own chapter" with scenarios {
  with_book(() => {
    _ = output("send")
    expect read_mail([reply_to(sent_id(0), "Q1: 1978.")]) == """
      Chapter 1: Q1 answered: 1978.
      Read 1 message, and found 1 new answer.
      """
    expect output("read in.mbox") == "Read 1 message, and found 0 new answers."
    expect output("status").contains("Chapter 1: 1 of 2 open")
    expect output("status").contains("Preface: 1 of 1 open")
  })
}

test "a reply to the editor's own follow-up counts, by its References" with scenarios {
  with_book(() => {
    _ = output("send")
    headers = "In-Reply-To: <own@press.example>\nReferences: {sent_id(1)} <own@press.example>"
    expect read_mail([mail_from("ann@home.example", headers, "Q1: May.")])
      .contains("Preface: Q1 answered")
  })
}

test "a reply that refers to two chapters answers only the one that it replies to" with scenarios {
  with_book(() => {
    _ = output("send")
    ids = inbox().map(mail => mail.header("message-id"))
    headers = each("In-Reply-To: {ids[1]}\nReferences: {ids[0]}", "References: {ids[0]} {ids[1]}")
    expect read_mail([mail_from("ann@home.example", headers, "Q1: May.")])
      == "Preface: Q1 answered: May.\nRead 1 message, and found 1 new answer."
  })
}

test "a sender who only looks like the author answers nothing" with scenarios {
  sender = each(
    `"ann@home.example" <bob@else.example>`,
    "bob@else.example (ann@home.example)",
    "joann@home.example",
    "ann@home.example.else.example",
    "",
  )
  with_book(() => {
    _ = output("send")
    expect read_mail([reply_to(sent_id(0), "Q1: 1978.", sender: sender)])
      .ends_with("that isn't the author's address.\nRead 1 message, and found 0 new answers.")
  })
}

test "only the author's own reply to one of the chaser's messages counts" with scenarios {
  with_book(() => {
    _ = output("send")
    id = sent_id(0)
    expect read_mail([
      mail_from(
        "ann@home.example",
        "Subject: Re: {inbox()[0].header("subject")}",
        "Q1: 1978. {id}",
      ),
      reply_to(id.replace("<", "<x"), "Q1: 1978."),
      reply_to(id, "Q1: away", headers: ["Auto-Submitted: auto-replied"]),
      reply_to(id, "Q1: could you check?", sender: "ed@press.example"),
    ]) == "Read 4 messages, and found 0 new answers."
  })
}

test "the editor is told of replies that couldn't be used, while the chapter is open"
    with scenarios {
  with_book(() => {
    _ = output("send")
    unclear = [
      reply_to(sent_id(1), "Next week!"),
      reply_to(sent_id(1), "Q8: May."),
      reply_to(sent_id(1), "Q1: May.", sender: "ann@work.example"),
    ]
    expect read_mail(unclear) == """
      Preface: check the reply from Ann@Home.example (1 Mar 2027): no answer was found in it.
      Preface: check the reply from Ann@Home.example (1 Mar 2027): it answers Q8, which it wasn't asked.
      Preface: check the reply from ann@work.example (1 Mar 2027): that isn't the author's address.
      Read 3 messages, and found 0 new answers.
      """

    write_file(
      "chaser.json",
      config_json.replace(`"Ann Lee",`, `"Ann Lee", "other_emails": ["ann@work.example"],`),
    )

    // The first has no answer and no Message-ID, so it's always pointed out.
    expect read_mail(unclear) == """
      Preface: Q1 answered: May.
      Preface: check the reply from Ann@Home.example (1 Mar 2027): no answer was found in it.
      Read 3 messages, and found 1 new answer.
      """
  })
}

test "a reply can't put control characters on the editor's terminal" with scenarios {
  with_book(() => {
    _ = output("send")
    expect read_mail([reply_to(sent_id(0), "Q1: \u{1b}[2J")]).contains("answered: \u{fffd}[2J")
  })
}
