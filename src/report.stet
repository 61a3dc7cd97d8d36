// Lays out what the editor is told once a mailbox has been read.
import printf
import ./book { Book }
import ./chapter { Chapter }
import ./judging { Doubt, Verdict }
import ./query { Query }

// `saved` is as the whole mailbox left it, since a later reply may settle an earlier one's doubt.
pub fn write(verdicts: [Verdict], saved: Book, count: Int, is_cut_short: Bool) -> Text {
  claim every verdict in verdicts {
    every doubt in verdict.doubts {
      if saved.chapters.get(verdict.own) is some(own) and must_be_told(doubt, own, saved) {
        result.contains(doubt_line(verdict, doubt, own))
      }
    }
  }

  answers = answer_lines(verdicts, saved)
  var text = join_lines(answers + doubt_lines(verdicts, saved))
  if is_cut_short {
    text.add("The mailbox is cut short, so its last message wasn't read.\n")
  }

  found = answers.size.with_noun("new answer", "new answers")
  text + "Read {count.with_noun("message", "messages")}, and found {found}."
}

fn join_lines(lines: [Text]) -> Text {
  claim every line in lines { result.contains(line) }

  var text = ""
  for line in lines { text.add("{line}\n") }

  text
}

// `own` is the reply's chapter.
spec fn must_be_told(doubt: Doubt, own: Chapter, saved: Book) -> Bool {
  match doubt {
    :wrong_sender | :not_asked(_) => is_open(saved, own.heading())
    :no_answer(is_news) => is_news or is_open(saved, own.heading())
    :turn(to, concerns, is_news) => is_news
      or is_open(saved, own.heading())
      or is_open(saved, to)
      or any other in concerns { is_open(saved, other) }
    :mentions(unanswered) => any query in own.queries {
      unanswered.has(query.number) and not query.is_answered
    }
    :lost_formatting | :cut_off(_) => true
  }
}

spec fn is_open(saved: Book, heading: Text) -> Bool {
  any chapter in saved.chapters {
    chapter.heading() == heading and chapter.queries.any(query => not query.is_answered)
  }
}

fn answer_lines(verdicts: [Verdict], saved: Book) -> List<Text> {
  var lines = List<Text>()
  for verdict in verdicts {
    for (number, text) in verdict.new_answers {
      heading = saved.chapters[verdict.own].heading()
      lines.push(printf.replace_control_chars("{heading}: Q{number} answered: {text}"))
    }
  }

  lines
}

fn doubt_lines(verdicts: [Verdict], saved: Book) -> List<Text> {
  claim every verdict in verdicts {
    every doubt in verdict.doubts {
      if saved.chapters.get(verdict.own) is some(own) and must_be_told(doubt, own, saved) {
        result.has(doubt_line(verdict, doubt, own))
      }
    }
  }

  open = Set.of(
    saved.chapters.filter(chapter => chapter.has_open_query()).map(chapter => chapter.heading())
  )
  var lines = List<Text>()
  for verdict in verdicts {
    own = saved.chapters[verdict.own]
    for doubt in verdict.doubts {
      if still_matters(doubt, own, open) { lines.push(doubt_line(verdict, doubt, own)) }
    }
  }

  lines
}

// What couldn't be used is pointed out at each reading, so that it can't be missed, until what it
// concerns is done. A doubt about a new answer comes up only once, so it's always given.
// `open` has the headings of the chapters that have an open query.
fn still_matters(doubt: Doubt, own: Chapter, open: Set<Text>) -> Bool {
  match doubt {
    :wrong_sender | :not_asked(_) => open.has(own.heading())
    :no_answer(is_news) => is_news or open.has(own.heading())
    :turn(to, concerns, is_news) =>
      is_news or open.has(own.heading()) or open.has(to) or open.has_any(concerns)
    :mentions(unanswered) => not still_open(own, unanswered).is_empty()
    :lost_formatting | :cut_off(_) => true
  }
}

fn doubt_line(verdict: Verdict, doubt: Doubt, own: Chapter) -> Text {
  printf.replace_control_chars(
    "{own.heading()}: check the reply from {verdict.sender} ({verdict.date}): {reason(doubt, own)}."
  )
}

fn reason(doubt: Doubt, own: Chapter) -> Text {
  match doubt {
    :wrong_sender => "that isn't the author's address"
    :no_answer(_) => "no answer was found in it"
    :turn(to, _, _) => "it turns to {to}, and the answers after that weren't taken"
    :not_asked(number) => "it answers Q{number}, which it wasn't asked"
    :mentions(unanswered) =>
      "it may also answer {still_open(own, unanswered).map(query => query.label()).join(", ")}"
    :lost_formatting => "it has struck-out, raised or lowered text"
    :cut_off(number) => "its answer to Q{number} may be cut off"
  }
}

fn still_open(chapter: Chapter, numbers: Set<Int>) -> List<Query> {
  chapter.queries.filter(query => not query.is_answered and numbers.has(query.number))
}
