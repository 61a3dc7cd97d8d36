#!/usr/bin/env python3
"""A book of 5,000 queries, and a mailbox of 100,000 messages that are mostly about other things."""
import csv
import time

from harness import chaser, pass_days, reply_to, start_server, write_config


def timed(*arguments):
    start = time.monotonic()
    printed = chaser(*arguments)
    print(f"{arguments[0]}: {time.monotonic() - start:.1f} s")
    return printed


server = start_server()
write_config()
with open("queries.csv", "w") as file:
    file.write("chapter,number,query\n")
    for chapter in range(1, 51):
        for number in range(1, 101):
            file.write(f"{chapter},{number},{'Is this right? ' * 10}\n")
timed("load", "queries.csv")
timed("send")

start = b"From x Mon Mar  1 10:00:00 2027\n"
with open("replies.mbox", "wb") as file:
    for number in range(100_000):
        file.write(start + b"In-Reply-To: <%d@x>\n\n" % number + b"Q1: no\n" * 100 + b"\n")
    for message in server.inbox:
        answers = "\n".join(f"Q{number}: Yes." for number in range(1, 51))
        file.write(start + reply_to(message, answers).as_bytes() + b"\n")
    rambling = "On the whole, yes.\n\n" * 200_000 + "Now for ch. 50.\n\nQ100: Yes."
    file.write(start + reply_to(server.inbox[0], rambling).as_bytes() + b"\n")
    quoting = f"> [Q1] {'Is this right? ' * 10}\n>\n" * 50_000 + "\nQ51: Yes, like Q52."
    file.write(start + reply_to(server.inbox[1], quoting).as_bytes() + b"\n")

pass_days(7)
printed = timed("chase", "replies.mbox")
assert "Read 100,052 messages, and found 2,501 new answers." in printed
assert printed.count("it turns to Chapter 50,") == 1
assert printed.count("it may also answer") == printed.count("it may also answer Q52.") == 1
assert len(server.inbox) == 100
assert timed("status").endswith("Open: 2,499 of 5,000 queries, in 50 of 50 chapters.\n")

# The next reminders are 5 days off, and all but the last chapter's are sent early.
pass_days(2)
printed = timed("nudge", "replies.mbox", *map(str, range(1, 50)))
assert printed.count("Sent reminder 2 for") == 49 and len(server.inbox) == 149

# Every query gets a long answer, and they're all handed over.
with open("replies.mbox", "wb") as file:
    for message in server.inbox[:50]:
        passage = 'The "tide", at noon.\n' * 50
        answers = "".join(f"Q{number}: Use this:\n\n{passage}" for number in range(1, 101))
        file.write(start + reply_to(message, answers).as_bytes() + b"\n")
    endless = "Q1: Also:\n\n" + "On the whole, yes.\n\n" * 200_000
    file.write(start + reply_to(server.inbox[0], endless).as_bytes())
assert "found 5,001 new answers." in timed("read", "replies.mbox")
assert timed("handover", "one.csv") == "Handed over: 5000 new, 0 revised, 0 withdrawn.\n"
assert "found 0 new answers." in timed("read", "replies.mbox")
assert timed("handover", "two.csv") == "Nothing to hand over.\n"

# Many replies with no answer, a long one in HTML, and one that the export cuts off.
header = f"From: zoe@home.example\nIn-Reply-To: {server.inbox[0]['Message-ID'].strip()}\n".encode()
with open("replies.mbox", "wb") as file:
    for number in range(20_000):
        file.write(start + header + b"Message-ID: <%d@home.example>\n\nThanks.\n\n" % number)
    marked = b"<p>From: the 4<sup>th</sup></p>\n" * 200_000 + b"<p>10<sup>6</sup>:</p>"
    file.write(start + header + b"Content-Type: text/html\n\n<p>Q2: Also</p>" + marked + b"\n\n")
    file.write(start + header + b"\nQ3: " + b"On the whole,\n" * 200_000 + b"n")
printed = timed("read", "replies.mbox")
assert printed.count("no answer was found") == 20_000
assert printed.count("raised or lowered") == printed.count("Q2 may be cut off") == 1
ending = "The mailbox is cut short, so its last message wasn't read.\nRead 20,001 messages, and found"
assert printed.endswith(f"{ending} 1 new answer.\n")
assert timed("read", "replies.mbox") == f"{ending} 0 new answers.\n"

csv.field_size_limit(10_000_000)
with open("one.csv", encoding="utf-8-sig", newline="") as file:
    rows = list(csv.DictReader(file))
assert len(rows) == 5_000 and rows[-1]["chapter"] == "50"
assert all(row["answer"].count('The "tide", at noon.') == 50 for row in rows)
assert rows[0]["answer"].count("On the whole, yes.") == 200_000
