# Notes

## Open questions about the spec
- **What if a daily run is missed?** Then a gap can be longer than the one before it, and the only
  way to avoid that is to stop chasing for good. The late reminder goes out at the next run, and the
  next gap is counted from that day. The same goes for a chapter that dropped out and has an open
  query again.
- **What if the floor is raised above a chapter's last gap?** The two rules about gaps then
  contradict each other. The floor wins, since it protects the author.
- **What is a gap measured in?** Calendar days in the editor's time zone. If it were hours, a daily
  run that started a minute early would put a reminder off by a day, and lengthen the gap.
- **Does any reply answer the whole chapter?** No. A reply answers only the queries that it picks
  out, as README.md describes, since "I'll look next week" mustn't close anything. In doubt, a query
  stays open.

## Rules that must always hold
1. The author never waits longer for a reminder than for the one before it.
2. The author is never reminded sooner than the floor allows.
3. The author hears no more about a chapter once all of its queries are answered.
4. A reminder lists all the queries that are still open, and no others.
5. Every reminder is a reply to its chapter's original message: In-Reply-To names that message, and
   References begins with it.
6. A reply counts as an answer only if it refers to a message that this tool sent.
7. No message goes out unless it's been recorded, so a crash never makes the author get it twice.
