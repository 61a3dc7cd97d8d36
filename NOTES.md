# Notes

## Rules that must always hold
1. A reminder never falls due after a longer gap than the one before it, though a missed daily run,
   a revived chapter or a raised floor may lengthen a gap. The author is never reminded sooner than
   the floor allows, even by `nudge`.
2. A reminder lists all of its chapter's open queries, and no others, so the author hears no more
   once all are answered. It never asks a query that the mailbox given to its run has just closed.
3. Every reminder is a reply to its chapter's original message: In-Reply-To names that message, and
   References begins with it.
4. No message goes out unless it's been recorded, so a crash never makes the author get it twice.
5. Only `send` sends a chapter's first message, and `nudge` sends nothing for a chapter that wasn't
   named.
6. A reply counts as an answer only if it refers to a message that this tool sent.
7. An answer never closes a query in this chapter if it's labeled after a turn to another, or is
   below a quoted copy of another's query that isn't worded like this one's. The editor is told of
   such answers while there's an open query in the reply's own chapter, or in any that the author
   names in it, or whose query she quotes.
8. An unlabeled answer directly below a whole copy of one query never closes another.
9. Unless the author's reply is automatic, the editor is told if it mentions an open query of its
   chapter and gives no answer to it, and is told at least once if it has no answer at all.
10. A message that the mailbox cuts off in mid-line never changes the record.
11. Once a handover succeeds, the sheets, read in order, give every query's answers as they're
    recorded, with every correction and reopening. One that's been set aside is never given as
    standing. A crash may repeat a row, but never lose one.
12. `handover` never overwrites a file.

## Other rules

### Loading and the record
- Loading a query again corrects it until it's been sent. After that, other wording is refused. A
  file with any mistake loads nothing, and loading never removes a query.
- A query's number may be 3, Q3 or AQ3. In comparing chapters' names, `load` ignores leading zeros
  in any number, as in `Appendix 01`, and takes `Ch. 1` for `1`.
- `answer` trims its text, and refuses a blank one. It doesn't add the text again if that's already
  the query's last answer, the editor's, and standing. `status` shows it in full after `Editor:`,
  with spaces for its line breaks and tabs.
- A record in which a chapter's queries are out of order, or share a number, is refused as damaged.

### Sending
- Each setting of the cadence is 1 to 3,650 days, and the floor can't be above the first gap.
- Days are those of the editor's time zone. A message counts for the day on which its sending began,
  which is also the time in its Date header. A chapter that `nudge` has passed over isn't sent by
  that run, even if it goes on past midnight.
- A late reminder goes out at the next run, and the next gap is counted from that day. The same goes
  for a chapter that dropped out and has an open query again.
- A message that the server refuses is tried again at the next run, and holds up no other chapter.
  One that it may have taken, but didn't confirm, counts as sent, and stops the run.
- A query that's loaded after its chapter was sent goes out in the next reminder, marked "New". The
  message that first lists a query doesn't count as chasing it.
- References holds only the original message.

### Mailboxes and messages
- A mailbox that ends with a bare CR is cut short. If it stops in a `From ` line that can't yet be
  told from a message's text, the message above that counts as its last.
- A mailbox that has a message of over 256 MiB can't be read.
- A reply is automatic if its Auto-Submitted or X-Autoreply header says so. The author's automatic
  replies, and the editor's own mail, answer nothing and aren't pointed out.
- A reply can't answer a query that was first sent after the message that it replies to.
- An attachment answers nothing, unless it's an inline text file with none of the reply's text above
  it.

### Finding the answers
- A reply answers only the queries that it picks out, and never the whole chapter. Quoted text
  answers nothing. In doubt, a query stays open, apart from the limits in README.md.
- A label is `Q3` or `AQ3`, in either case and perhaps in bold, and then a colon. A full stop, a
  closing parenthesis, or a space and a dash will do only if an ordinary space and more text follow
  on that line. The answer has to begin in the same paragraph.
- A label with no colon doesn't count directly below a full line that ends with a letter, a digit or
  a comma, unless that line names another chapter or the paragraph already has such a label. A line
  is full if it has at most 80 characters, and the label would take it past 70.
- An unlabeled answer has to be the next paragraph after the one in which its quoted query begins.
  The quotation has to go on below it, before any label, or any heading or query of another chapter.
- A line break is ignored if it's marked as the mail program's (format=flowed), or if it's inside
  another chapter's name. Characters that can't be seen are ignored at either end of a line.
- A signature is compared with the author's name in any case, with any spacing, and without a line
  of underscores below it.
- Reading stops at a signature's `--`, or an earlier message with no `>` marks. That begins at a
  divider, a line that begins like `[Q1]`, a mail program's introduction, or a `From:` line as
  README.md gives it. `Von:`, `De:`, `Da:`, `Van:`, `Fra:`, `Från:` and `Od:` always begin one.
  Those headers may be in bold, and in any case.
- An introduction is `On ... wrote:` with a time of day or an address in `<>`, or its like in
  another language with both. If the next line with any text is quoted, reading goes on, and the
  introduction counts as quoted unless it has a label or names another chapter.
- On the sheet, an answer keeps its line breaks, except those marked as the mail program's. Each
  line is trimmed, one that has only `>` counts as blank, and each run of blank lines becomes one.
  Lines at its end that are blank or all underscores are dropped, but never its first.

### Chapters' names and copies of queries
- A numbered chapter is named by `chapter`, `chap` or `ch`, perhaps a full stop, perhaps spaces, and
  its number. Any other is named by its name. Only whole words count, and these don't matter: case,
  leading zeros in the number, stars for bold, spacing, and the style of quotation marks and dashes.
  Of two other chapters' names that begin at the same place, the longer is meant.
- A name that begins with a number, perhaps a full stop or colon, and a space, as in `2. The Flood`
  or `Chapter 2: The Flood`, is also named as Chapter 2 would be, unless the book has a plain
  Chapter 2. Of several with one number, the first loaded is meant.
- A divider that names another chapter, such as `----- Ch. 2 -----`, is that chapter's heading.
- A *copy* is a query's `[Q1]`, perhaps "New:", and its whole wording, location first, ending at a
  line's end. Only letters and digits are compared, in any case. It may begin anywhere in a line,
  and is quoted if that line is. It may be wrapped anywhere, over blank lines and lines that have
  lost their `>`, but a quoted one never goes on into a paragraph that begins with no `>`. A `[Q7]`
  inside it is just part of its wording.
- If several chapters have the copied query, the reply's own is meant, or else the first loaded. But
  the reply's own isn't meant if it's only part of a longer wording that matches too. A quotation
  that matches none goes by its number.
- A quoted line in which a copy begins counts as that query's, whatever it begins with. If the
  copy's line has no `>`, an unlabeled answer that begins in it or directly below it closes nothing,
  unless the quoted query above is the same one.

### Pointing out replies
- A reply *mentions* Q2 if a line with no `>` has `Q2` or `AQ2` as a whole word, in any case,
  outside any copy. It also does if the next text after a quoted `[Q2]` paragraph has no `>`. That
  paragraph ends at a blank line, the next quoted query, or a line with no `>` that isn't part of a
  copy.
- Mentions count even below where reading stops, but turns and chapters' names don't. A name inside
  an answer doesn't turn, but does keep a turn's line coming back.
- A turn is pointed out only if a labeled answer is passed over, or another chapter's query is
  quoted. Its line gives the first chapter turned to, and takes the place of
  `no answer was found in it`.
- `it may also answer` is left out if the reply has a line for a turn, for no answer or for a query
  that it wasn't asked. The lines on formatting and on a last colon follow all of those.
- Formatting counts anywhere in a reply's HTML, even in a quotation or beside a plain version,
  unless it covers only spaces. Text is struck out by `s`, `strike`, `del`, or a line-through style,
  which may come from a `<style>` rule above it. It's raised or lowered by `sup` or `sub`, unless
  all their text is `st`, `nd`, `rd` or `th`, in lower case.
- An answer's last colon isn't pointed out if it ends a turn, such as `Chapter 2 answers:`, and a
  label or another chapter's query comes next.
- A reply is known by its Message-ID, so every reading of one that has none is its first. A run that
  can't print its report stops, and saves and sends nothing.

### Reading a reply again
- After `reopen`, only a reply that hasn't answered the query before closes it again. One that has
  no Message-ID is known for this by its answer's first paragraph. Once a reply's answer has been
  set aside, so is any other that's later found for that query under the same Message-ID.
- The first words of an answer that's been read from the same reply aren't a new one. Otherwise two
  answers in one reading are both kept, even if one is the start of the other.
- A reading never takes anything away from an answer. What doesn't count as a new one, such as a
  second that begins with the same paragraph, is added to the end of the recorded one, unless it's
  there already. An answer that grows keeps its place among the query's others.

### Handovers
- After a handover that was cut off, a closed query that it reported is `new`, unless the copyeditor
  is sure to hold an answer to it.
- `handover --dry-run` prints U+FFFD for each control character but tabs and line breaks. The file
  has them as they are.
