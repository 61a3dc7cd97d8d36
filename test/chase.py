#!/usr/bin/env python3
"""Chases a small book with the built program. Python reads its mail, and writes the mailbox."""
import mailbox

from harness import chaser, pass_days, reply_to, start_server, write_config

server = start_server()
write_config()
with open("queries.csv", "w", encoding="utf-8") as file:
    file.write("chapter,number,query\n1,1,Café or cafe?\n1,2,Source?\n2,1,Title?\n")
chaser("load", "queries.csv")

# A message that's refused at its last line holds up no other, and is sent by the next run.
server.refused_subject = "Chapter 1"
assert "554 5.7.1" in chaser("send", code=1)
server.refused_subject = None
chaser("send")
second, first = server.inbox
assert first["Subject"] == "Marées, Chapter 1: copyeditor's queries"
assert "[Q1] Café or cafe?" in first.get_content()

export = mailbox.mbox("replies.mbox")
for message in [first, reply_to(first, "Q1: Café.\n\nFrom Zoë"), reply_to(second, "Q1: None.")]:
    export.add(message)
export.close()

pass_days(7)
printed = chaser("chase", "replies.mbox")
assert printed == """\
Chapter 1: Q1 answered: Café.
Chapter 2: Q1 answered: None.
Read 3 messages, and found 2 new answers.
Sent reminder 1 for Chapter 1 (Q2).
""", printed

[reminder] = server.inbox[2:]
assert reminder["In-Reply-To"].strip() == reminder["References"].strip() == first["Message-ID"].strip()
assert "[Q2]" in reminder.get_content() and "[Q1]" not in reminder.get_content()
assert "Q2  open  chased 1 time  Source?" in chaser("status")
