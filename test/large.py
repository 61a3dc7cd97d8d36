#!/usr/bin/env python3
"""A book of 5,000 queries, and a mailbox of 100,000 messages that are mostly about other things."""
import time

from harness import chaser, pass_days, reply_to, start_server, write_config


def timed(*arguments):
    start = time.monotonic()
    printed = chaser(*arguments)
    print(f"{arguments[0]}: {time.monotonic() - start:.1f} s")
    return printed


server = start_server()
write_config()
with open("queries.csv", "w") as file:
    file.write("chapter,number,query\n")
    for chapter in range(1, 51):
        for number in range(1, 101):
            file.write(f"{chapter},{number},{'Is this right? ' * 10}\n")
timed("load", "queries.csv")
timed("send")

start = b"From x Mon Mar  1 10:00:00 2027\n"
with open("replies.mbox", "wb") as file:
    for number in range(100_000):
        file.write(start + b"In-Reply-To: <%d@x>\n\n" % number + b"Q1: no\n" * 100 + b"\n")
    for message in server.inbox:
        answers = "\n".join(f"Q{number}: Yes." for number in range(1, 51))
        file.write(start + reply_to(message, answers).as_bytes() + b"\n")
    rambling = "On the whole, yes.\n\n" * 200_000 + "Now for ch. 50.\n\nQ100: Yes."
    file.write(start + reply_to(server.inbox[0], rambling).as_bytes() + b"\n")
    quoting = f"> [Q1] {'Is this right? ' * 10}\n>\n" * 50_000 + "\nQ51: Yes, like Q52."
    file.write(start + reply_to(server.inbox[1], quoting).as_bytes() + b"\n")

pass_days(7)
printed = timed("chase", "replies.mbox")
assert "Read 100,052 messages, and found 2,501 new answers." in printed
assert printed.count("it turns to Chapter 50,") == 1
assert printed.count("it may also answer") == printed.count("it may also answer Q52.") == 1
assert len(server.inbox) == 100
assert timed("status").endswith("Open: 2,499 of 5,000 queries, in 50 of 50 chapters.\n")
