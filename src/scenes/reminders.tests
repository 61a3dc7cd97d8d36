// `chase` sends each reminder once, when it falls due.
import tasks
import server/scenarios { move_clock, read_file, run_command, write_file }
import ../main { chase_daily, complaint, config_json, output, with_book }
import ./mail { copies_for, inbox, reply_to, sent_id }

test "reminders come closer together, in the chapter's thread, until all is answered"
    with scenarios {
  with_book(() => {
    _ = output("send 1")
    expect chase_daily(1, 12) == [7, 12]
    write_file("in.mbox", reply_to(sent_id(1), "Q1: 1978."))
    expect chase_daily(13, 20) == [15, 17, 19]
    write_file("in.mbox", reply_to(sent_id(0), "Q2: Yes."))
    expect chase_daily(21, 30) == []

    original = sent_id(0)
    for earlier, reminder in inbox()[1..] {
      expect reminder.header("in-reply-to") == original
        and reminder.header("references") == original
      expect reminder.header("subject") == "Re: Tides, Chapter 1: copyeditor's queries"
      expect reminder.body.contains("[Q2]") and reminder.body.contains("[Q1]") == (earlier < 2)
    }

    expect Set.of(inbox().map(mail => mail.header("message-id"))).size == 6
  })
}

test "days are counted in the editor's time zone, and not in hours" with scenarios {
  with_book(() => {
    move_clock(5h + 30m)  // It's now 14:30 UTC, which is 23:30 in Japan.
    _ = output("TZ=JST-9 send Preface")
    expect inbox()[0].header("date").starts_with("Mon, 01 Mar 2027 14:30")
    move_clock(24h * 6)
    expect output("TZ=JST-9 chase in.mbox").ends_with("Nothing is due to be sent.")
    move_clock(1h)
    expect output("chase in.mbox").ends_with("Nothing is due to be sent.")
    expect output("TZ=JST-9 chase in.mbox").ends_with("Sent reminder 1 for Preface (Q1).")
    expect output("status").contains("Last sent 2027-03-08.")
  })
}

test "after missed days there's one reminder, and the cadence goes on from it" with scenarios {
  with_book(() => {
    _ = output("send Preface")
    move_clock(24h * 40)
    expect output("chase in.mbox").ends_with("Sent reminder 1 for Preface (Q1).")
    expect output("chase in.mbox").ends_with("Nothing is due to be sent.")
    expect chase_daily(1, 8) == [5, 8]
  })
}

test "the cadence can be set, within its rules" with scenarios {
  with_book(() => {
    with_cadence = config_json.replace(
      `"Tides",`,
      `"Tides", "cadence": {"first_gap_days": 4, "shorten_by_days": 1, "floor_days": 3},`,
    )
    write_file("chaser.json", with_cadence)
    _ = output("send")
    expect chase_daily(1, 10) == [4, 7, 10]

    write_file("chaser.json", with_cadence.replace("3", "5"))
    expect complaint("chase in.mbox").contains("floor_days is above first_gap_days")
    write_file("chaser.json", with_cadence.replace("3", "0"))
    expect complaint("chase in.mbox").contains("must be 1 to 3650")
  })
}

test "nobody is reminded if the mailbox can't be read" with scenarios {
  with_book(() => {
    _ = output("send")
    move_clock(24h * 7)
    expect complaint("chase none.mbox").contains("no such file")
    expect complaint("chase queries.csv").starts_with("can't read the mailbox queries.csv")
    expect inbox().size == 2
  })
}

test "a dry run of the chase takes account of new answers, and changes nothing" with scenarios {
  with_book(() => {
    _ = output("send")
    move_clock(24h * 7)
    write_file("in.mbox", reply_to(sent_id(1), "Q1: May."))
    before = read_file("chaser-data/book.json")
    expect output("chase in.mbox --dry-run").ends_with("Dry run: 1 message would be sent.")
    expect inbox().size == 2 and read_file("chaser-data/book.json") == before
  })
}

test "whatever fails, no reminder goes twice, and the chase goes on" with scenarios {
  with_book(() => {
    _ = output("send")
    write_file("in.mbox", reply_to(sent_id(1), "Q1: May."))
    move_clock(24h * 7)
    _ = simulate(() => run_command("chase in.mbox"))
    _ = output("chase in.mbox")
    expect copies_for("Chapter 1") <= 2 and copies_for("Preface") == 1
    expect copies_for("Chapter 1") == 2 or output("status").contains("didn't confirm")

    move_clock(24h * 5)
    expect output("chase in.mbox").ends_with("Sent reminder 2 for Chapter 1 (Q1, Q2).")
  })
}

test "runs at the same time send each message once, and lose no change" with scenarios {
  with_book(() => {
    _ = simulate(only: [], () => tasks.map_index(2, _ => output("send")))
    expect inbox().size == 2

    move_clock(24h * 7)
    commands: List<Text> = ["chase in.mbox", "close 1 2", "chase in.mbox"]
    _ = simulate(only: [], () => tasks.map_index(3, at => output(commands[at])))
    expect copies_for("Chapter 1") == 2 and copies_for("Preface") == 2
    expect output("status").contains("Chapter 1: 1 of 2 open")
  })
}
