// The records that earlier versions saved still open, and their answers are filled in.
import server/scenarios { read_file, write_file }
import ../main { complaint, config_json, output, with_book }
import ./mail { check_line, mail_from, read_mail, reply_to }

// A record from before there were whole answers or handovers.
const old_record = `
  {"chapters": [
    {"name": "1", "queries": [
      {"number": 1, "location": "p. 3", "text": "1987 or 1978?", "is_answered": true,
        "answers": [{"reply_id": "r1@home.example", "text": "1978."}]},
      {"number": 2, "location": "p. 9", "text": "This is unclear. Please reword.",
        "is_answered": true,
        "answers": [{"reply_id": "r1@home.example", "text": "Please replace it with this:"}]},
      {"number": 3, "location": "n. 14", "text": "Page numbers?", "is_answered": false,
        "answers": []},
      {"number": 4, "location": "", "text": "Whose is the map?", "is_answered": false,
        "answers": [{"reply_id": "r1@home.example", "text": "I'll check."}]}],
      "messages": [{"id": "first-1@press.example", "subject": "Tides, Chapter 1",
        "sent_on": "2024-03-04", "listed": [1, 2, 3, 4], "is_confirmed": true}]},
    {"name": "Preface", "queries": [
      {"number": 1, "location": "", "text": "Date, please?", "is_answered": true, "answers": []},
      {"number": 2, "location": "", "text": "OK to cut?", "is_answered": false, "answers": []}],
      "messages": [{"id": "first-preface@press.example", "subject": "Tides, Preface",
        "sent_on": "2024-03-04", "listed": [1, 2], "is_confirmed": true}]}]}
  `

const old_reply = `
  Dear Ed,

  Q1: 1978.
  Q4: I'll check.

  Q2: Please replace it with this:


    The tide turned at noon,
    and the "Swift" sailed.

  I say more in the preface, so add a cross-reference.

  Ann

  ________________________________
  From: Ed Marsh <ed@press.example>
  Subject: Tides

  [Q1] (p. 3) 1987 or 1978?
  `

const sheet_header = "chapter,number,location,query,state,answer\n"

const first_rows = `
  1,1,p. 3,1987 or 1978?,new,Author: 1978.
  1,2,p. 9,This is unclear. Please reword.,new,"Author: Please replace it with this:

  The tide turned at noon,
  and the ""Swift"" sailed.

  I say more in the preface, so add a cross-reference.

  Ann"
  1,3,n. 14,Page numbers?,new,Editor: pp. 4-9 (by phone)
  1,4,,Whose is the map?,new,"Set aside: I'll check.

  Author: It is
  Mercator's.

  No permission is needed."
  Preface,1,,"Date, please?",new,Closed by the editor.

  `

test "an old book's answers are filled in and handed over, and then what has changed"
    with scenarios {
  with_book(() => {
    write_file("chaser-data/book.json", old_record)
    inline =
      "> [Q4] Whose is the map?\n\nIt is\nMercator's.\n\nNo permission is needed.\n\n> Thank you,"
    expect read_mail([
      reply_to("<first-1@press.example>", old_reply, id: 1),
      reply_to("<first-1@press.example>", inline, id: 2),
    ]) == "Chapter 1: Q4 answered: It is Mercator's.\nRead 2 messages, and found 1 new answer."
    expect output("answer 1 Q3 ' pp. 4-9 (by phone) '")
      == "Chapter 1: Q3 answered: pp. 4-9 (by phone)"
    expect output("handover one.csv --dry-run")
      == "{sheet_header}{first_rows}Dry run: 5 new, 0 revised, 0 withdrawn."
    expect output("SMTP= handover one.csv") == "Handed over: 5 new, 0 revised, 0 withdrawn."

    expect output("reopen 1 Q1") == "Chapter 1: Q1 is open."
    expect output("answer Preface 1 'May 2024.'") == "Preface: Q1 answered: May 2024."
    expect complaint("handover one.csv").contains("one.csv")
    expect read_file("one.csv") == "\u{feff}{sheet_header}{first_rows}"
    later_rows = first_rows
      .replace("new,Author: 1978.", "withdrawn,")
      .replace("new,Closed by the editor.", "revised,Editor: May 2024.")
      .replace(",new,", ",unchanged,")
    expect output("handover two.csv --all --dry-run")
      == "{sheet_header}{later_rows}Preface,2,,OK to cut?,open,\nDry run: 0 new, 1 revised, 1 withdrawn."
  })
}

test "an answer that's filled in after it was handed over is revised" with scenarios {
  with_book(() => {
    write_file("chaser-data/book.json", old_record)
    _ = output("handover one.csv")
    _ = read_mail([reply_to("<first-1@press.example>", old_reply, id: 1)])
    expect output("handover two.csv") == "Handed over: 0 new, 1 revised, 0 withdrawn."
    _ = output("read in.mbox")
    expect output("handover three.csv") == "Nothing to hand over."
  })
}

// A record from before replies were remembered. A handover was cut off, the mail server didn't
// confirm Chapter 1's reminder, and Q5 has been loaded since.
const unsettled_record = `
  {"chapters": [
    {"name": "1", "queries": [
      {"stet_version": 2, "number": 1, "location": "p. 3", "text": "1987 or 1978?",
        "is_answered": false, "answers": [], "told": "some_entry"},
      {"stet_version": 2, "number": 2, "location": "", "text": "Smyth or Smith?",
        "is_answered": false, "answers": [], "told": "nothing"},
      {"stet_version": 2, "number": 3, "location": "", "text": "Pages?",
        "is_answered": false, "answers": [], "told": "unknown"},
      {"stet_version": 2, "number": 4, "location": "", "text": "Whose map?",
        "is_answered": false, "answers": [], "told": "nothing"},
      {"stet_version": 2, "number": 5, "location": "", "text": "Source?",
        "is_answered": false, "answers": [], "told": "nothing"}],
      "messages": [
        {"id": "first-1@press.example", "subject": "Tides, Chapter 1: copyeditor's queries",
          "sent_on": "2026-03-02", "listed": [1, 2, 3], "is_confirmed": true},
        {"id": "second-1@press.example", "subject": "Re: Tides, Chapter 1: copyeditor's queries",
          "sent_on": "2026-03-09", "listed": [1, 2, 3, 4], "is_confirmed": false}]},
    {"name": "Preface", "queries": [
      {"stet_version": 2, "number": 1, "location": "", "text": "Date, please?",
        "is_answered": false, "answers": [], "told": "nothing"}],
      "messages": [{"id": "first-preface@press.example", "sent_on": "2026-03-02", "listed": [1],
        "subject": "Tides, Preface: copyeditor's queries", "is_confirmed": true}]}]}
  `

fn mixed_mail() -> List<Text> {
  first = "<first-1@press.example>"
  subject = "Subject: Re: Tides, Chapter 1: copyeditor's queries"
  [
    reply_to(
      "<own@press.example>",
      "Q1: 1978.\nQ4: Mine.",
      id: 1,
      headers: ["References: {first} <own@press.example>"],
      sender: "ann@work.example",
    ),
    reply_to(first, "Q3: pp. 4-9.", id: 2, sender: "bob@else.example"),
    reply_to(first, "Q3: Could you check?", id: 3, sender: "ed@press.example"),
    mail_from("ann@home.example", subject, "Q3: pp. 1-2."),
    reply_to(
      "<second-1@press.example>",
      "Q2: Smith, but I can't yet answer \nQ3: it needs a book.",
      id: 5,
      headers: ["Content-Type: text/plain; charset=utf-8; format=flowed"],
    ),
    reply_to(
      "<first-preface@press.example>",
      "Q1: Use this:\n\nMay 2025.\nQ1: Use this:\n\nJune 2025.\n\nVon: Ed\n\nQ1: Any news?",
      id: 6,
      headers: [subject],
    ),
  ]
}

test "a record that was left unsettled is read into, shown and handed over" with scenarios {
  with_book(() => {
    other_email = `"Ann Lee", "other_emails": ["ann@work.example"],`
    write_file("chaser.json", config_json.replace(`"Ann Lee",`, other_email))
    write_file("chaser-data/book.json", unsettled_record)
    doubts = """
      Chapter 1: check the reply from ann@work.example (1 Mar 2027): it answers Q4, which it wasn't asked.
      Chapter 1: check the reply from bob@else.example (1 Mar 2027): that isn't the author's address.
      {check_line("Chapter 1", "it may also answer Q3")}
      """
    expect read_mail(mixed_mail()) == """
      Chapter 1: Q1 answered: 1978.
      Chapter 1: Q2 answered: Smith, but I can't yet answer Q3: it needs a book.
      Preface: Q1 answered: Use this:
      {doubts}
      Read 6 messages, and found 3 new answers.
      """
    expect output("read in.mbox") == "{doubts}\nRead 6 messages, and found 0 new answers."

    write_file("again.csv", "chapter,number,query\n1,5,Which source?\n1,3,Which pages?\n")
    expect complaint("load again.csv").contains("query 3 was sent with other wording")
    expect output("status --all") == """
      Chapter 1: 3 of 5 open. Last sent 2026-03-09, but the mail server didn't confirm it. A reminder is due.
        Q1  answered  chased 1 time   (p. 3) 1987 or 1978?
                                      Reply: 1978.
        Q2  answered  chased 1 time   Smyth or Smith?
                                      Reply: Smith, but I can't yet answer Q3: it needs a book.
        Q3  open      chased 1 time   Pages?
        Q4  open      chased 0 times  Whose map?
        Q5  open      not sent        Source?

      Preface: 0 of 1 open. Last sent 2026-03-02. Done.
        Q1  answered  chased 0 times  Date, please?
                                      Reply: Use this:

      Open: 3 of 6 queries, in 1 of 2 chapters.
      """
    expect output("handover one.csv --dry-run") == """
      chapter,number,location,query,state,answer
      1,1,p. 3,1987 or 1978?,revised,Author: 1978.
      1,2,,Smyth or Smith?,new,"Author: Smith, but I can't yet answer Q3: it needs a book."
      1,3,,Pages?,withdrawn,
      Preface,1,,"Date, please?",new,"Author: Use this:

      May 2025.

      Use this:

      June 2025."
      Dry run: 2 new, 1 revised, 1 withdrawn.
      """
  })
}
