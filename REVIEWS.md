# Reviews

## 2027-01-07, at 94d7f09

I ran the built program against a mail server on loopback. The cases below use this book, after
`load` and `send`. Each reply is the author's, to Chapter 1's message unless it says otherwise.

```csv
chapter,number,location,query
1,1,p. 3,1987 or 1978?
1,2,,Is Smyth the Smith of p. 2?
1,3,,Pages?
2,1,,Source?
2,2,,Cut this?
Preface,1,,Please supply a date.
```

**Tried, with no bug found:** malformed CSV files and settings; odd titles and very long queries;
100,000 random replies in plain text, flowed text and HTML, with no panic; reading a mailbox twice,
or from a pipe; loading a sheet as queries; a record that's cut short, or reached through a link;
`handover` onto a dangling link; nudges inside and after the floor, with repeated and wrong names; a
server that refuses, is down or hangs up; 15 runs at once; and 500 chapters with 5,000 queries
(`send` 6 s, `read` 1 s).

### Bugs, worst first

**1. An export that's cut short in the middle of a word adds a false answer, for good.**
- Input: `read` a reply that says `Q3: pp. 104-119.`, and run `handover one.csv`. Then `read` the same
  mailbox, cut off after `104-11`. Then `read` the whole one again, and run `handover two.csv`.
- Right: no new answer, and `Nothing to hand over.` The author answered once, and the Message-ID is
  the same. NOTES.md expects exports to be cut short, and says that the first words of an answer
  that's been read from the same reply aren't a new one.
- Seen: `Chapter 1: Q3 answered: pp. 104-11`, as a new answer, with no warning. two.csv has this row,
  in which the wrong pages look like the author's correction:

  ```csv
  1,3,,Pages?,revised,"Author: pp. 104-119.

  Author: pp. 104-11"
  ```
- If the cut export is read first, both answers stand too, even if it's cut between words.
  `Q2: No change is needed.`, cut after `No`, ends up as `Author: No` and
  `Author: No change is needed.`
- If it's cut inside the `On ... wrote:` line below the last answer, a piece such as `On Thu, J` is
  added to that answer for good, and the row is `revised`.

**2. In a reply that's only HTML, struck-out words and superscripts become ordinary text.**
- Input, as text/html:
  `<div>Q1: He was <s>not</s> there.</div><div>Q2: 10<sup>6</sup> tonnes.</div>`
- Right: answers that mean what the author wrote (he was there, and a million tonnes), or else a line
  that tells the editor to check the reply. The copyeditor corrects the book from these words.
- Seen: both queries close with no warning, and the sheet says `Author: He was not there.` and
  `Author: 106 tonnes.`

**3. A reply from the very address that the chaser wrote to is refused, if its domain has an accent.**
- Input: the author's `email` is `ann@bücher.example`. The chaser's message goes
  `To: <ann@xn--bcher-kva.example>`, and she replies `Q1: x` from that address.
- Right: Q1 closes, since that's the author's address, as mail spells it.
- Seen: `that isn't the author's address.` Q1 stays open, and so goes on being chased.

**4. After a bold label, an answer loses its own first star.**
- Input: the lines `*Q1*: *Tides* is right.` and `*Q2*: *bher- is the root.`
- Right: `*Tides* is right.` and `*bher- is the root.` The label's bold ended before its colon, and
  README.md says that all of an answer is kept. `*Q2:* *Tides* too` does keep its stars.
- Seen: `Tides* is right.` and `bher- is the root.`, in the report and on the sheet.

### Gaps for the owner to decide

README.md or NOTES.md allows each of these. I saw each one, and it could hurt a user.

1. **An answer can lose its replacement text, with no warning.** `Q1: Please change the dates`, above
   the lines `From: 1987` and `To: 1978`, closes Q1, and the sheet has only
   `Author: Please change the dates`. The `From:` line is taken for an earlier message. The rest of
   an answer is lost in the same way at `----- new text -----`, at `On John 3:16, Luther wrote:`, at
   a passage that's indented with `<blockquote>` in an HTML reply, and at a line that was wrapped to
   begin `> 0.05)`. Should such a reply be pointed out?
2. **A correction is never pointed out once its chapter is done.** In the Preface's thread, one reply
   says `Q1: 1987.`, and the next says `Sorry, I was wrong: the date is 1978.` Nothing is printed
   about the second, even at its first reading, and the sheet says `Author: 1987.`
3. **Answers are in the mailbox's order, and not by date.** If an export has the newest mail first,
   `Q1: 1987.` and its later correction `Q1: 1978.` reach the sheet with 1987 last, and with no dates.
4. **A closed query that was never sent can be reworded, and stays closed.** Before `send`, run
   `answer 1 1 1978.`, and load a file in which Chapter 1's Q1 is `Who is Jones?` The author is never
   asked that, and the sheet answers it with `Editor: 1978.`
5. **Answers written into a copy with no `>` marks can go unnoticed.** If the author writes
   `Q1: 1978.` at the top, and the others under `[Q2]` and `[Q3]` in Outlook's copy, only Q1 closes,
   and the reply isn't pointed out.
6. **A name that looks the same can be loaded twice.** `Préface` with its accent as one character, and
   then as two, makes two chapters, and `send` asks the closed query again.
7. **`nudge` waits for the floor,** though its ticket says "today". An urgent query that's loaded a day
   after the first message can't be sent. This is the open question in NOTES.md.
8. **A lost connection can use up a chapter's first message.** When the server hung up after its last
   line, and dropped it, the chapter counted as sent, with its next message 7 days off. The editor is
   told, but can't send it again, except as a nudge after the floor.
9. **The limits that README.md gives are all as it says.** These close a query wrongly, and aren't
   pointed out: a label below `Chapter two` or `Chapters 2 and 3`; an answer below another chapter's
   query that's been shortened; a sign-off below an answer that's directly under its quoted query;
   and `Q2:` at the start of a wrapped line. These leave the author chased for what she has answered:
   an empty export, and `Appendix B` in a book that also has `Appendix`.
