// A record from before there were handovers opens, and its answers are filled in.
import server/scenarios { read_file, write_file }
import ../main { complaint, output, with_book }
import ./mail { read_mail, reply_to }

// A record from before there were whole answers or handovers.
const old_record = `
  {"chapters": [
    {"name": "1", "queries": [
      {"number": 1, "location": "p. 3", "text": "1987 or 1978?", "is_answered": true,
        "answers": [{"reply_id": "r1@home.example", "text": "1978."}]},
      {"number": 2, "location": "p. 9", "text": "This is unclear. Please reword.",
        "is_answered": true,
        "answers": [{"reply_id": "r1@home.example", "text": "Please replace it with this:"}]},
      {"number": 3, "location": "n. 14", "text": "Page numbers?", "is_answered": false,
        "answers": []},
      {"number": 4, "location": "", "text": "Whose is the map?", "is_answered": false,
        "answers": [{"reply_id": "r1@home.example", "text": "I'll check."}]}],
      "messages": [{"id": "first-1@press.example", "subject": "Tides, Chapter 1",
        "sent_on": "2024-03-04", "listed": [1, 2, 3, 4], "is_confirmed": true}]},
    {"name": "Preface", "queries": [
      {"number": 1, "location": "", "text": "Date, please?", "is_answered": true, "answers": []},
      {"number": 2, "location": "", "text": "OK to cut?", "is_answered": false, "answers": []}],
      "messages": [{"id": "first-preface@press.example", "subject": "Tides, Preface",
        "sent_on": "2024-03-04", "listed": [1, 2], "is_confirmed": true}]}]}
  `

const old_reply = `
  Dear Ed,

  Q1: 1978.
  Q4: I'll check.

  Q2: Please replace it with this:


    The tide turned at noon,
    and the "Swift" sailed.

  I say more in the preface, so add a cross-reference.

  Ann

  ________________________________
  From: Ed Marsh <ed@press.example>
  Subject: Tides

  [Q1] (p. 3) 1987 or 1978?
  `

const sheet_header = "chapter,number,location,query,state,answer\n"

const first_rows = `
  1,1,p. 3,1987 or 1978?,new,Author: 1978.
  1,2,p. 9,This is unclear. Please reword.,new,"Author: Please replace it with this:

  The tide turned at noon,
  and the ""Swift"" sailed.

  I say more in the preface, so add a cross-reference.

  Ann"
  1,3,n. 14,Page numbers?,new,Editor: pp. 4-9 (by phone)
  1,4,,Whose is the map?,new,"Set aside: I'll check.

  Author: It is
  Mercator's.

  No permission is needed."
  Preface,1,,"Date, please?",new,Closed by the editor.

  `

test "an old book's answers are filled in and handed over, and then what has changed"
    with scenarios {
  with_book(() => {
    write_file("chaser-data/book.json", old_record)
    inline =
      "> [Q4] Whose is the map?\n\nIt is\nMercator's.\n\nNo permission is needed.\n\n> Thank you,"
    expect read_mail([
      reply_to("<first-1@press.example>", old_reply, id: 1),
      reply_to("<first-1@press.example>", inline, id: 2),
    ]) == "Chapter 1: Q4 answered: It is Mercator's.\nRead 2 messages, and found 1 new answer."
    expect output("answer 1 Q3 ' pp. 4-9 (by phone) '")
      == "Chapter 1: Q3 answered: pp. 4-9 (by phone)"
    expect output("handover one.csv --dry-run")
      == "{sheet_header}{first_rows}Dry run: 5 new, 0 revised, 0 withdrawn."
    expect output("SMTP= handover one.csv") == "Handed over: 5 new, 0 revised, 0 withdrawn."

    expect output("reopen 1 Q1") == "Chapter 1: Q1 is open."
    expect output("answer Preface 1 'May 2024.'") == "Preface: Q1 answered: May 2024."
    expect complaint("handover one.csv").contains("one.csv")
    expect read_file("one.csv") == "\u{feff}{sheet_header}{first_rows}"
    later_rows = first_rows
      .replace("new,Author: 1978.", "withdrawn,")
      .replace("new,Closed by the editor.", "revised,Editor: May 2024.")
      .replace(",new,", ",unchanged,")
    expect output("handover two.csv --all --dry-run")
      == "{sheet_header}{later_rows}Preface,2,,OK to cut?,open,\nDry run: 0 new, 1 revised, 1 withdrawn."
  })
}

test "an answer that's filled in after it was handed over is revised" with scenarios {
  with_book(() => {
    write_file("chaser-data/book.json", old_record)
    _ = output("handover one.csv")
    _ = read_mail([reply_to("<first-1@press.example>", old_reply, id: 1)])
    expect output("handover two.csv") == "Handed over: 0 new, 1 revised, 0 withdrawn."
    _ = output("read in.mbox")
    expect output("handover three.csv") == "Nothing to hand over."
  })
}
