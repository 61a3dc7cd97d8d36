// A message that the export cuts off in mid-line changes nothing.
import server/scenarios { read_file, write_file }
import ../main { OneToThree, Reading, complaint, listed_answers, output, with_book, with_sent_book }
import ./mail { read_mail, reply_to, sent_id }

pub const cut_short = "The mailbox is cut short, so its last message wasn't read."

test "a message that the export cut off in mid-line adds no answer" with scenarios {
  with_sent_book(() => {
    pages = reply_to(sent_id(0), "Q3: pp. 104-119.", id: 1)
    _ = read_mail([pages])
    expect read_mail([pages.trim_suffix("9.\n\n")])
      == "{cut_short}\nRead 0 messages, and found 0 new answers."
    expect listed_answers() == "Reply: pp. 104-119."
  })
}

test "wherever a mailbox's only message is cut off in mid-line, the record stays as it was"
    with scenarios {
  with_sent_book(() => {
    before = read_file("chaser-data/book.json")
    message = reply_to(sent_id(0), "Q1: Use this.\n\nFrom the archive.", id: 1)
    for end in 1..message.size {
      if message[end - 1] == '\n' { continue }
      expect read_mail([message[..end]]) == "{cut_short}\nRead 0 messages, and found 0 new answers."
      expect read_file("chaser-data/book.json") == before
    }
  })
}

type Place = Int where 0 <= it <= 999

test "a mailbox that's cut off in mid-line is read as if it lacked its last message" (
  last: OneToThree,
  place: Place,
  has_carriage_returns: Bool,
  reading: Reading,
) with scenarios {
  with_sent_book(() => {
    mail = [
      reply_to(sent_id(0), "Q3: pp. 104-119.", id: 1),
      reply_to(sent_id(3), "Not yet.", id: 2),
      reply_to(sent_id(1), "Q1: Use this:\n\nFrom the archive.", id: 3),
    ].map(message => if has_carriage_returns { message.replace("\n", "\r\n") } else { message })
    message = mail[last - 1]
    start = message.find_or_end('\n')  // A message begins once its "From " line is whole.
    cut = message[..start + place % (message.size - start)].trim_chars("\n")
    before = read_file("chaser-data/book.json") else ""
    write_file("in.mbox", mail[..last - 1].join(""))
    expected = output(reading.command).replace("Read ", "{cut_short}\nRead ")
    after = read_file("chaser-data/book.json")

    write_file("chaser-data/book.json", before)
    write_file("in.mbox", mail[..last - 1].join("") + cut)
    expect output(reading.command) == expected and read_file("chaser-data/book.json") == after
  })
}

test "a file with no line break that isn't a mailbox is still an error" with scenarios {
  with_book(() => {
    write_file("in.mbox", each("Q1: Yes.", "From: Ann"))
    expect complaint("chase in.mbox").starts_with("can't read the mailbox in.mbox")
  })
}
