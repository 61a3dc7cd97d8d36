# Notes

## Rules that must always hold
1. A reminder never falls due after a longer gap than the one before it. A missed daily run, a
   revived chapter or a raised floor may still lengthen a gap.
2. The author is never reminded sooner than the floor allows, even if it's been raised above the
   chapter's last gap, and even by `nudge`.
3. The author hears no more about a chapter once all of its queries are answered.
4. A reminder lists all the queries that are still open, and no others.
5. Every reminder is a reply to its chapter's original message: In-Reply-To names that message, and
   References begins with it.
6. A reply counts as an answer only if it refers to a message that this tool sent.
7. No message goes out unless it's been recorded, so a crash never makes the author get it twice.
8. An answer that the author labeled after turning to another chapter never closes a query in this
   one.
9. When such answers are passed over, the editor is told, for as long as there's an open query in
   the reply's own chapter, or in any that the author names in it, or whose query she quotes.
10. An answer below a quoted copy of another chapter's query never closes a query in this one, unless
    they're worded alike.
11. If the author's reply isn't automatic, mentions an open query of its chapter, and no answer to it
    is found there, the editor is told.
12. Once a handover succeeds, the sheets, read in order, give every query's answers as they're
    recorded. No answer, correction or reopening is left out. A crash may repeat a row, but never
    lose one.
13. An answer that's been set aside is never handed over as standing.
14. `handover` never overwrites a file.
15. `nudge` sends nothing for a chapter that wasn't named, and never a chapter's first message.
16. `nudge` never asks a query that the mailbox it was given has just closed.
17. An author's reply in which no answer is found is pointed out at least once, unless it's automatic.
18. A message that the mailbox cuts off in mid-line never changes the record.
19. An unlabeled answer directly below a whole copy of one query never closes another.

## Other rules
- Gaps are calendar days in the editor's time zone. A message counts for the day on which its
  sending began, which is also the time in its Date header.
- A late reminder goes out at the next run, and the next gap is counted from that day. The same goes
  for a chapter that dropped out and has an open query again.
- A chapter that `nudge` has passed over isn't sent by that run, even if it goes on past midnight.
- A reply answers only the queries that it picks out, and never the whole chapter. In doubt, a query
  stays open.
- If the mail server may have taken a message but didn't confirm it, it counts as sent. The run
  stops, `status` says so, and the next reminder lists the open queries in full as usual.
- A message that the server refuses is tried again at the next run, and holds up no other chapter.
- `chase` never sends a chapter's first message.
- A query that's loaded after its chapter was sent goes out in the next reminder, marked "New". The
  message that first lists a query doesn't count as chasing it.
- Loading a query again corrects it until it's been sent. After that, other wording is refused. A
  file with any mistake loads nothing, and loading never removes a query.
- A chapter's name has to be spelled the same way each time. For `load`'s refusal, leading zeros count
  in any number in the name, as in `Appendix 01`, and `Ch. 1` is like `1`.
- A query's number may be 3, Q3 or AQ3.
- References holds only the original message, since that's every reminder's parent.
- Each setting of the cadence is 1 to 3,650 days, and the floor can't be above the first gap.
- A reply can't answer a query that was first sent after the message that it replies to.
- A label is `Q3` or `AQ3`, in either case, followed by a colon, a full stop, a closing parenthesis
  or a dash with spaces around it. It may be in bold. The answer has to begin in the same paragraph.
- A signature is compared with the author's name in chaser.json in any case, with any spacing, and
  without a line of underscores below it.
- Characters that can't be seen are ignored at either end of a line.
- A copy of a query may begin anywhere in a line, and is quoted if that line is. It may go on over
  blank lines, and lines that have lost their `>`. But a quoted one never goes on into a paragraph
  that begins with no `>`.
- A quoted line in which a copy begins counts as that query's, for answers and for mentions, whatever
  it begins with. If the copy's line has no `>`, an unlabeled answer that begins in it or directly
  below it closes nothing, unless the quoted query above is the same one.
- A `[Q7]` inside a copy of another query is just part of its wording.
- For mentions, a quoted `[Q2]` paragraph ends at a blank line, the next quoted query, or a line with
  no `>` that isn't part of a copy. It counts even below where reading stops, though a copy of another
  chapter's query there isn't a turn.
- A line break is ignored if it's marked as the mail program's (format=flowed), or if it's inside
  another chapter's name.
- A label with no colon doesn't count directly below a full line that ends with a letter, a digit or
  a comma, unless that line names another chapter or the paragraph already has such a label. A line
  is full if it has at most 80 characters, and the label would take it past 70.
- An unlabeled answer counts only if the quoted message goes on below it, before any heading or
  query of another chapter.
- Quoted text, attachments and automatic replies never answer anything. Nor does what follows a
  signature's `--`, or an earlier message copied without `>` marks. Such a copy begins at a
  divider, a line that begins like `[Q1]`, a mail program's introduction, or a `From:` line that has
  an `@` or whose next line with text is `Sent:` or `Date:`. Those may be in bold, and in any case.
- A line that begins with `Von:`, `De:`, `Da:`, `Van:`, `Fra:`, `Från:` or `Od:` always begins an
  earlier message.
- An answer's last colon isn't pointed out if it ends a turn to another chapter, and a label or another
  chapter's query comes next.
- An introduction is `On ... wrote:` with a time of day or an address in `<>`, or its like in another
  language with both. If the next line with any text is quoted, the introduction counts as quoted
  too, and reading goes on.
- A reply is automatic if its Auto-Submitted or X-Autoreply header says so.
- When a reply names a chapter, these don't matter: leading zeros in its number, stars for bold
  around it, spacing, and the style of its quotation marks and dashes.
- Of two other chapters' names that begin at the same place, the longer is meant.
- A divider that names another chapter, such as `----- Ch. 2 -----`, counts as that chapter's heading,
  and not as the start of an earlier message.
- After `reopen`, only a reply that hasn't answered the query before closes it again. A reply is
  known by its Message-ID, or if it has none, by the answer's first paragraph. The first words of an
  answer that's been read from the same reply aren't a new one. Otherwise two answers in one reading
  are both kept, even if one is the start of the other.
- A reply that couldn't be used, or that's from someone other than the author or the editor, is
  pointed out at every reading until its chapter drops out. Rules 9 and 17 may add to that.
  A chapter counts for that even if it's named inside an answer, but not below where reading stops.
- A reply in which no answer is found gets the line about its turn, if it has one, in place of
  `no answer was found in it`. A reply to a query that it wasn't asked does have an answer, so it
  isn't pointed out once its chapter is done.
- Formatting counts anywhere in a reply's HTML, even in a quotation or a signature, but not if it
  covers only spaces. A line-through style may come from a `<style>` rule above it. An ordinal's
  ending has to be in lower case, and be all the text of its `sup` or `sub`.
- A record in which a chapter's queries are out of order, or share a number, is refused as damaged.
- A mailbox that ends with a bare CR is cut short. If it stops in a `From ` line that can't yet be
  told from a message's text, the message above that counts as its last.
- A mailbox that has a message of over 256 MiB can't be read.
- In a whole answer, a line that has only `>` counts as blank, and only the line breaks that are
  marked as the mail program's are taken out. Its first line is kept even if it's all underscores.
- Reading a reply again never takes anything away from an answer, even if the export was cut short.
  What doesn't count as a new answer, such as a reply's second one that begins with the same
  paragraph, is added to the end of the recorded one, unless it's there already. An answer that grows
  keeps its place among the query's others.
- Once a reply's answer to a query has been set aside, so is any other that's later found for that
  query in the same reply, going by its Message-ID. That keeps rule 13 if an export was cut short.
- `status` shows the editor's answer in full, with spaces for its line breaks and tabs.
- After a handover that was cut off, a closed query that it reported is `new`, unless the copyeditor
  is sure to hold an answer to it.
- `handover --dry-run` prints U+FFFD for each control character but tabs and line breaks. The file
  has them as they are.
