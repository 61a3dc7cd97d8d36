// `send` gives each chapter one first message, whatever fails.
import server/scenarios { read_file, run_command, set_peer, write_file }
import ../main { complaint, config_json, output, with_book, with_queries }
import ./mail { copies_for, inbox, read_mail, reply_to, sent_id }

test "each chapter gets one first message" with scenarios {
  with_book(() => {
    expect output("send Preface") == "Sent the first message for Preface (Q1)."
    expect output("send") == "Sent the first message for Chapter 1 (Q1, Q2)."
    expect output("send") == "Nothing is due to be sent."
    expect complaint("send 9") == "there's no chapter called 9"
    expect inbox().map(mail => mail.header("subject"))
      == ["Tides, Preface: copyeditor's queries", "Tides, Chapter 1: copyeditor's queries"]
    expect inbox()[1].body.contains("[Q1] (p. 3) 1987 or 1978?")
    expect not inbox()[1].text.contains("In-Reply-To")
  })
}

test "a dry run sends and saves nothing" with scenarios {
  with_book(() => {
    before = read_file("chaser-data/book.json")
    expect output("send --dry-run").ends_with("Dry run: 2 messages would be sent.")
    expect inbox().is_empty() and read_file("chaser-data/book.json") == before
  })
}

test "wrong settings send nothing" with scenarios {
  with_book(() => {
    expect complaint("SMTP= send").starts_with("set SMTP to your mail server")
    expect complaint("SMTP=log send").contains("SMTP")
    expect complaint("SMTP_LOGIN=ed send").contains("SMTP_LOGIN")
    write_file("chaser.json", config_json.replace("ann@", "ann"))
    expect complaint("send").contains("isn't an email address")
    expect inbox().is_empty()
  })
}

test "a dry run shows the first message, with each query on one line and in its order"
    with scenarios {
  with_queries("chapter,number,query", () => {
    write_file(
      "queries.csv",
      `
        Query;Number;Chapter;Location
        "Is Smyth
        the Smith of p. 2?";AQ2;1;
        ;;;
        1987 or 1978?;Q1;1;p. 3
        Date, please?;1;Preface;
        `,
    )
    expect output("load queries.csv") == "Queries: 3 new, 0 corrected, 0 unchanged."
    expect output("send 1 --dry-run") == """
      To: ann@home.example
      Subject: Tides, Chapter 1: copyeditor's queries

      Dear Ann Lee,

      The copyeditor has 2 queries for you about Tides, Chapter 1.

      [Q1] (p. 3) 1987 or 1978?

      [Q2] Is Smyth the Smith of p. 2?

      To answer, reply to this message, and begin a line with the
      query's number and a colon, as in "Q#: your answer". Please answer
      each chapter in its own reply.

      Thank you,
      Ed Marsh

      Dry run: 1 message would be sent.
      """
  })
}

test "what the mail server didn't take is sent by the next run" with scenarios {
  with_book(() => {
    set_peer("smtp", each(scenarios.PeerResponse.down, :status(451), :status(550)))
    expect complaint("send").starts_with("couldn't send the first message for Chapter 1")
    set_peer("smtp", :ok)
    expect output("send")
      == "Sent the first message for Chapter 1 (Q1, Q2).\nSent the first message for Preface (Q1)."
  })
}

// The proofs take it on trust that the mail library asks before it sends a message's last line.
test "a message isn't completed if its record can't be saved" with scenarios {
  with_book(() => {
    scenarios.set_disk_fault(:full)
    expect complaint("send").contains("book.json")
    expect inbox().is_empty()
    scenarios.set_disk_fault(:ok)
    expect output("send").count("Sent the first message") == 2
  })
}

test "a message that the server never confirmed isn't sent again" with scenarios {
  with_book(() => {
    set_peer("smtp", :drop)
    expect complaint("send 1").contains("may have been sent, and won't be sent again")
    set_peer("smtp", :ok)
    expect output("send 1") == "Nothing is due to be sent."
    expect output("status").contains("the mail server didn't confirm it")
  })
}

test "whatever fails, no first message goes twice, and every one can be answered" with scenarios {
  with_book(() => {
    _ = simulate(() => run_command("send"))
    _ = output("send")
    expect copies_for("Chapter 1") <= 1 and copies_for("Preface") <= 1

    // A message that never arrived is pointed out to the editor.
    expect inbox().size + output("status").count("didn't confirm") >= 2
    replies = List.filled_by(inbox().size, sent => reply_to(sent_id(sent), "Q1: Yes."))
    expect read_mail(replies).count("Q1 answered") == replies.size
  })
}
