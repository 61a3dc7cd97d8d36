# Reviews

## 2027-01-07, at 94d7f09

I ran the built program against a mail server on loopback. The cases below use this book, after
`load` and `send`. Each reply is the author's, to Chapter 1's message unless it says otherwise.

```csv
chapter,number,location,query
1,1,p. 3,1987 or 1978?
1,2,,Is Smyth the Smith of p. 2?
1,3,,Pages?
2,1,,Source?
2,2,,Cut this?
Preface,1,,Please supply a date.
```

**Tried, with no bug found:** malformed CSV files and settings; odd titles and very long queries;
100,000 random replies in plain text, flowed text and HTML, with no panic; reading a mailbox twice,
or from a pipe; loading a sheet as queries; a record that's cut short, or reached through a link;
`handover` onto a dangling link; nudges inside and after the floor, with repeated and wrong names; a
server that refuses, is down or hangs up; 15 runs at once; and 500 chapters with 5,000 queries
(`send` 6 s, `read` 1 s).

### Bugs, worst first

**1. An export that's cut short in the middle of a word adds a false answer, for good.**
- Input: `read` a reply that says `Q3: pp. 104-119.`, and run `handover one.csv`. Then `read` the same
  mailbox, cut off after `104-11`. Then `read` the whole one again, and run `handover two.csv`.
- Right: no new answer, and `Nothing to hand over.` The author answered once, and the Message-ID is
  the same. NOTES.md expects exports to be cut short, and says that the first words of an answer
  that's been read from the same reply aren't a new one.
- Seen: `Chapter 1: Q3 answered: pp. 104-11`, as a new answer, with no warning. two.csv has this row,
  in which the wrong pages look like the author's correction:

  ```csv
  1,3,,Pages?,revised,"Author: pp. 104-119.

  Author: pp. 104-11"
  ```
- If the cut export is read first, both answers stand too, even if it's cut between words.
  `Q2: No change is needed.`, cut after `No`, ends up as `Author: No` and
  `Author: No change is needed.`
- If it's cut inside the `On ... wrote:` line below the last answer, a piece such as `On Thu, J` is
  added to that answer for good, and the row is `revised`.

**2. In a reply that's only HTML, struck-out words and superscripts become ordinary text.**
- Input, as text/html:
  `<div>Q1: He was <s>not</s> there.</div><div>Q2: 10<sup>6</sup> tonnes.</div>`
- Right: answers that mean what the author wrote (he was there, and a million tonnes), or else a line
  that tells the editor to check the reply. The copyeditor corrects the book from these words.
- Seen: both queries close with no warning, and the sheet says `Author: He was not there.` and
  `Author: 106 tonnes.`

**3. A reply from the very address that the chaser wrote to is refused, if its domain has an accent.**
- Input: the author's `email` is `ann@bücher.example`. The chaser's message goes
  `To: <ann@xn--bcher-kva.example>`, and she replies `Q1: x` from that address.
- Right: Q1 closes, since that's the author's address, as mail spells it.
- Seen: `that isn't the author's address.` Q1 stays open, and so goes on being chased.

**4. After a bold label, an answer loses its own first star.**
- Input: the lines `*Q1*: *Tides* is right.` and `*Q2*: *bher- is the root.`
- Right: `*Tides* is right.` and `*bher- is the root.` The label's bold ended before its colon, and
  README.md says that all of an answer is kept. `*Q2:* *Tides* too` does keep its stars.
- Seen: `Tides* is right.` and `bher- is the root.`, in the report and on the sheet.

### Gaps for the owner to decide

README.md or NOTES.md allows each of these. I saw each one, and it could hurt a user.

1. **An answer can lose its replacement text, with no warning.** `Q1: Please change the dates`, above
   the lines `From: 1987` and `To: 1978`, closes Q1, and the sheet has only
   `Author: Please change the dates`. The `From:` line is taken for an earlier message. The rest of
   an answer is lost in the same way at `----- new text -----`, at `On John 3:16, Luther wrote:`, at
   a passage that's indented with `<blockquote>` in an HTML reply, and at a line that was wrapped to
   begin `> 0.05)`. Should such a reply be pointed out?
2. **A correction is never pointed out once its chapter is done.** In the Preface's thread, one reply
   says `Q1: 1987.`, and the next says `Sorry, I was wrong: the date is 1978.` Nothing is printed
   about the second, even at its first reading, and the sheet says `Author: 1987.`
3. **Answers are in the mailbox's order, and not by date.** If an export has the newest mail first,
   `Q1: 1987.` and its later correction `Q1: 1978.` reach the sheet with 1987 last, and with no dates.
4. **A closed query that was never sent can be reworded, and stays closed.** Before `send`, run
   `answer 1 1 1978.`, and load a file in which Chapter 1's Q1 is `Who is Jones?` The author is never
   asked that, and the sheet answers it with `Editor: 1978.`
5. **Answers written into a copy with no `>` marks can go unnoticed.** If the author writes
   `Q1: 1978.` at the top, and the others under `[Q2]` and `[Q3]` in Outlook's copy, only Q1 closes,
   and the reply isn't pointed out.
6. **A name that looks the same can be loaded twice.** `Préface` with its accent as one character, and
   then as two, makes two chapters, and `send` asks the closed query again.
7. **`nudge` waits for the floor,** though its ticket says "today". An urgent query that's loaded a day
   after the first message can't be sent. This is the open question in NOTES.md.
8. **A lost connection can use up a chapter's first message.** When the server hung up after its last
   line, and dropped it, the chapter counted as sent, with its next message 7 days off. The editor is
   told, but can't send it again, except as a nudge after the floor.
9. **The limits that README.md gives are all as it says.** These close a query wrongly, and aren't
   pointed out: a label below `Chapter two` or `Chapters 2 and 3`; an answer below another chapter's
   query that's been shortened; a sign-off below an answer that's directly under its quoted query;
   and `Q2:` at the start of a wrapped line. These leave the author chased for what she has answered:
   an empty export, and `Appendix B` in a book that also has `Appendix`.

## 2027-01-07, second review, at 07a062b

The code is as it was for the review above, and I don't repeat what that found. The book and the
setup are the same too, unless a case says otherwise.

**Tried, with no bug found:** 23 pairs of charset and text; odd and misleading `From:` headers;
attached messages; mailboxes with CR LF or `From ` in a body, and files that aren't mailboxes; time
zones; 29 daily runs under two cadences; a server that defers, is slow or answers nonsense; `load`,
`answer`, `handover` and `nudge` during a slow `chase`; 139 sends killed at random moments, with no
message sent twice or unrecorded; an 800 MB mailbox (0.3 s); and 3,000 replies to a book of 500 named
chapters (4 s).

### Bugs, worst first

**1. If two quoted queries share a line, the answer to the second closes the first.**
- Input: a reply whose quotation has been run together.

  ```
  > [Q1] (p. 3) 1987 or 1978? [Q2] Is Smyth the Smith of p. 2?

  Yes.

  > [Q3] Pages?
  ```
  It's the same in an HTML-only reply whose `<blockquote>` has the two queries with just newlines
  between them.
- Right: Q2 closes, or else neither does and the reply is pointed out. The answer is directly below a
  whole copy of Q2. NOTES.md says that a copy may begin anywhere in a line, and that in doubt a query
  stays open.
- Seen: `Chapter 1: Q1 answered: Yes.`, with no warning. The sheet answers "1987 or 1978?" with
  `Author: Yes.` The next reminder lists Q2 and Q3, so Q1 is never asked again.

**2. A text file that's attached inline can close a query, if it comes first in the reply.**
- Input: a multipart/mixed reply with two text/plain parts. The first has
  `Content-Disposition: inline; filename="interview.txt"`, and says `Q2: Where were you born?` The
  second is the author's own `Q1: See the transcript above.`
- Right: only Q1 closes. NOTES.md says that attachments never answer anything. The same file is
  ignored when it comes below her text.
- Seen: `Chapter 1: Q2 answered: Where were you born?`, with no warning, and that's on the sheet. It's
  the same if the file is the reply's only part.

**3. An HTML-only reply loses its links' addresses, its list numbers and its pictures' text.**
This is akin to bug 2 above, but here part of the answer is gone.
- Input, as text/html:

  ```html
  <div>Q1: Please cite <a href="https://example.org/tides">this page</a>.</div>
  <div>Q2: The order is<ol start=4><li>Smith<li>Jones</ol></div>
  <div>Q3: Use the symbol <img alt="∮" src="cid:x"> here.<span style="display:none">hidden</span></div>
  ```
- Right: answers with the address, the numbers 4 and 5, and the symbol, or else a line that tells the
  editor to check the reply. README.md says that all of an answer is kept.
- Seen: all three close with no warning. The sheet has `Please cite this page.`, `Smith` and `Jones`
  with no numbers, and `Use the symbol here.hidden`, with a word that the author couldn't see.

**4. `Q2.` or `Q2)` isn't a label on a line of its own, or before a tab or a no-break space.**
- Input, in plain text: `Q1: 1978.`, a blank line, `Q2.`, and on the next line `Yes.`
- Right: Q1 is `1978.` and Q2 is `Yes.`, as they are with `Q2:`. NOTES.md allows a full stop or a
  parenthesis, and asks only that the answer begin in the same paragraph.
- Seen: Q2 stays open, and the editor is told that the reply may also answer it. But Q1's answer on
  the sheet is `1978.`, `Q2.` and `Yes.`, which the report doesn't show.

**5. An answer below a long query is missed if the quotation has blank lines between its lines.**
- Input: Q1 is long enough for the chaser to wrap it, and the reply is this. It's the same in HTML
  that gives each quoted line its own `<blockquote>` or `<p>`.

  ```
  > [Q1] (p. 3) The text gives 1987 for the flood, but the caption to
  >
  > Figure 2 gives 1978. Which is right?

  1978.

  > [Q2] Is Smyth the Smith of p. 2?
  ```
- Right: Q1 closes. The answer is after a blank line below the query, as README.md asks, and NOTES.md
  says that a copy may go on over blank lines.
- Seen: `no answer was found in it.` Q1 stays open, and so goes on being chased.

**6. The mail program's `On ... wrote:` line is read as the author's, if it has a chapter's name.**
- Input: a book whose chapters are `March` and `January`. The reply to March has the line
  `On 7 January 2027 at 16:05, Ed Marsh <ed@press.example> wrote:` above its `>` quotation, and
  `Q1: 1978.` either at the top or at the bottom.
- Right: Q1 closes with `1978.` NOTES.md says that such an introduction counts as quoted.
- Seen: with the answer at the top, the introduction is part of it on the sheet. With it at the
  bottom, Q1 stays open: `it turns to January, and the answers after that weren't taken.`

### Gaps for the owner to decide

The documents allow each of these, or don't say. I saw each one, and only the last gives any
warning.

1. **The subject is ignored.** A reply to Chapter 1's message, with its subject changed to
   `Re: Tides, Chapter 2: copyeditor's queries`, says `Q1: Jones 1990.` That closes Chapter 1's Q1.
2. **Answers written above their quoted queries move up by one.** With `1978.` above `> [Q1]`, and
   `Yes, the same man.` above `> [Q2]`, Q1 closes with `Yes, the same man.`, and `1978.` is lost.
3. **Answers like `Chapter 2, Q1: Jones 1990.` go unnoticed.** Below `Q1: 1987.` in the Preface's
   thread, that line ends up in the Preface's answer on the sheet, and Chapter 2's Q1 stays open.
4. **Nobody is told of an attachment.** `Q1: Here is the text:`, with new.txt attached, closes Q1, and
   the sheet has only those words.
5. **Some lines that answer nothing close a query.** An empty `Q2:` directly above Outlook's line of
   underscores is answered by the underscores. `Q1 - 3: all fine as they stand.` closes just Q1, with
   `3: all fine as they stand.`
6. **`load` flattens a query's line breaks and special spaces,** and no document says so. A cell that
   offers two ways to break a verse reaches the author as
   `Break as The sea is calm tonight or as The sea is calm tonight?`
7. **`status --all` shows a set-aside answer as if it stood.** After `Q1: 1987.`, `reopen` and `close`,
   it has `answered` and `Reply: 1987.` The sheet is right.
8. **If `read` can't print its report, the new answers are saved unseen.** With its output on a full
   disk, it exits 101. The next `read` finds 0 new answers, so `Q1: I'll check.` isn't looked over.
