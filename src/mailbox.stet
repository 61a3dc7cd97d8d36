// Goes through an exported mailbox, and marks the queries that the author has answered.
import cli
import printf
import ./answers { Answer }
import ./book { Book }
import ./chapter { Chapter, Query }
import ./config { Config }
import ./export_file { Export }
import ./outline { Outline }
import ./problem { Problem }
import ./recorded { Received }
import ./reply { Body, Header }

// What the editor is told.
data Findings { answers: List<Text> = [], doubts: List<Doubt> = [], is_cut_short: Bool = false }

// A reply that the editor should read, since the chaser couldn't use all of it.
data Doubt {
  about: Text,
  reason: Reason,
  is_news: Bool = false,  // It's given at this reading, even if all that it concerns is done.
}

type Reason =
  | unused(why: Text, chapters: List<Text>)  // It concerns the chapters with these headings.
  // It mentions these queries of the chapter at `own`. A later reply may yet answer them.
  | partly_used(own: Int, unanswered: Set<Int>)

// Changes the book without saving it, and returns a report.
pub fn read(config: Config, file: cli.File, edit saved: Book) -> Text {
  claim saved.only_adds_answers(old saved)
  claim every at, was in (old saved).chapters { is_closed_by_answers(saved.chapters[at], was) }

  // An answer is one that was found in the author's own reply, and comes with that reply's
  // references.
  claim before Chapter.take_answer(_, refers_to, number, received, _) {
    last reply.read_header(headed) returned header
      and last reply.read_body(message) returned body
      and message == headed
      and last Body.find_answers(searched, _, _) returned found
      and identical(searched, body)
      and config.author.writes_from(header.sender)
      and not header.is_automatic
      and refers_to == header.refers_to
      and received.reply_id == header.id
      and found.answers.any(
        answer => answer.number == number
          and answer.text == received.text
          and answer.whole == received.whole
      )
  }

  // A reply is compared with the whole book, and with its own chapter's place in that.
  claim before read_reply(_, _, _, given, own, chapter, _) {
    Outline.new((old saved).chapters, config.author.name) returned given
      and (old saved).chapters.get(own)?.name == chapter.name
  }

  // The report is made from every doubt that was raised, and the book as it's left.
  claim before report(findings, _, _) { keeps_every_doubt(findings) }
  claim if succeeds {
    last report(_, reported, _) returned text and reported == saved and text == result
  }

  threads = chapters_by_message_id(saved)
  contents = Outline(saved.chapters, config.author.name)
  var export = Export(file.path()), findings = Findings {}, count = 0
  loop {
    next = export.next() catch e {
      fail Problem { message: "can't read the mailbox {file.text()}: {e}" }
    }

    message = (next else break).bytes
    count += 1
    header = reply.read_header(message)
    at = header.refers_to.filter_map(id => threads.get(id)).first() else continue
    read_reply(config, header, message, contents, at, edit saved.chapters[at], edit findings)
  }

  findings.is_cut_short = export.is_cut_short()
  report(findings, saved, count)
}

// Each query that's been closed since `earlier` had an answer taken for it.
spec fn is_closed_by_answers(chapter: Chapter, earlier: Chapter) -> Bool {
  every query in chapter.queries {
    if query.is_answered {
      earlier.has_answered(query.number) or is_answer_taken(chapter.name, query.number)
    }
  }
}

pub spec fn is_answer_taken(name: Str, number: Int) -> Bool {
  any Chapter.take_answer(answered, _, answered_number, _, _) returned :answered {
    answered.name == name and answered_number == number
  }
}

spec fn keeps_every_doubt(findings: Findings) -> Bool {
  every read_reply(_, _, _, _, _, _, so_far) returned _ { findings.keeps_doubts(so_far) }
}

spec fn Findings.keeps_doubts(self, earlier: Findings) -> Bool {
  @doubts.size >= earlier.doubts.size and every at, doubt in earlier.doubts { @doubts[at] == doubt }
}

fn chapters_by_message_id(saved: Book) -> Map<Text, Int> {
  var threads = Map<Text, Int>()
  for at, chapter in saved.chapters {
    for message in chapter.messages { threads[message.id] = at }
  }

  threads
}

fn read_reply(
  config: Config,
  header: Header,
  message: [u8],
  contents: Outline,
  own: Int,
  edit chapter: Chapter,
  edit findings: Findings,
) {
  claim chapter.only_adds_answers(old chapter) and is_closed_by_answers(chapter, old chapter)

  // No answer in the author's reply is left out.
  claim if config.author.writes_from(header.sender) and not header.is_automatic {
    last Body.find_answers returned found
      and every answer in found.answers { Chapter.take_answer(number: answer.number) called }
  }

  // If answers were passed over, that raises a doubt which concerns every chapter in the reply.
  claim before Body.find_answers(_, given, given_own) { given == contents and given_own == own }
  claim findings.keeps_doubts(old findings)
  claim every Body.find_answers(_, _, _) returned found {
    if found.passed_over_for is some(other) {
      findings.doubts.get((old findings).doubts.size) is some(doubt)
        and doubt.reason is :unused(_, chapters)
        and chapters == [(old chapter).heading(), other] + found.concerns.keys()
    }
  }

  // Whatever the reply mentions and doesn't answer is covered by a doubt.
  claim every Body.find_answers(_, _, _) returned found {
    findings.doubts.get((old findings).doubts.size) is some(doubt)
      and doubt.covers(own, (old chapter).heading(), found.unanswered)
  }

  // A reply with no answer is news at its first reading, which nothing else uses up.
  claim before Chapter.note_reply(_, id) { id == header.id and Body.find_answers returned _ }
  claim every Body.find_answers(_, _, _) returned found {
    if found.answers.is_empty()
        and (header.id.is_empty() or not (old chapter).replies_read.has(header.id)) {
      findings.doubts.get((old findings).doubts.size) is some(doubt)
        and doubt.is_news
        and doubt.reason is :unused(_, _)
    }
  }

  if not config.author.writes_from(header.sender) {
    // An export often has the editor's own mail too. Anything else, such as a bounce, is news.
    if not config.editor.writes_from(header.sender) {
      findings.doubt(chapter, header, "that isn't the author's address")
    }

    return
  }

  if header.is_automatic { return }
  earlier_doubts = findings.doubts.size
  body = reply.read_body(message)
  found = body.find_answers(contents, own)
  is_news = chapter.note_reply(header.id) and found.answers.is_empty()
  if found.passed_over_for is some(other) {
    reason = "it turns to {other}, and the answers after that weren't taken"
    findings.doubt(chapter, header, reason, [other] + found.concerns.keys(), is_news)
  } else if found.answers.is_empty() {
    findings.doubt(chapter, header, "no answer was found in it", is_news: is_news)
  }

  var new_answers = List<Answer>(), given = Map<Int, Set<Text>>()
  for at, answer in found.answers {
    // These steps keep the claims quick to prove.
    invariant every done in 0..at {
      Chapter.take_answer(number: found.answers[done].number) called
    }

    invariant if found.passed_over_for is some(other) {
      findings.doubts.get((old findings).doubts.size) is some(doubt)
        and doubt.reason is :unused(_, chapters)
        and chapters == [(old chapter).heading(), other] + found.concerns.keys()
    }

    invariant if findings.doubts.get(earlier_doubts) is some(doubt) {
      doubt.reason is :unused(_, chapters) and chapters.first() == (old chapter).heading()
    }

    received = Received { reply_id: header.id, text: answer.text, whole: answer.whole }
    edit given_above = given.get_or_insert(answer.number, Set())
    taken = chapter.take_answer(header.refers_to, answer.number, received, given_above)
    given_above.add(answer.text)
    match taken {
      :answered | :lengthened => {
        findings.answers.push("{chapter.heading()}: Q{answer.number} answered: {answer.text}")
        new_answers.push(answer)
      }
      :not_asked =>
        findings.doubt(chapter, header, "it answers Q{answer.number}, which it wasn't asked")
      :seen_before => {}
    }
  }

  if findings.doubts.size == earlier_doubts {
    reason = Reason.partly_used(own, found.unanswered)
    findings.doubts.push(Doubt { about: describe(chapter, header), reason })
  }

  findings.warn_of_losses(chapter, header, body, new_answers)
}

// Points out what the sheet may lack of the answers that a reply has just given.
fn Findings.warn_of_losses(
  edit self,
  chapter: Chapter,
  header: Header,
  body: Body,
  new_answers: [Answer],
) {
  claim @keeps_doubts(old self)

  if not new_answers.is_empty() and body.loses_formatting() {
    @doubt(chapter, header, "it has struck-out, raised or lowered text", is_news: true)
  }

  for answer in new_answers {
    if not answer.may_be_cut_off { continue }
    @doubt(chapter, header, "its answer to Q{answer.number} may be cut off", is_news: true)
  }
}

spec fn Doubt.covers(self, own: Int, heading: Text, numbers: Set<Int>) -> Bool {
  match @reason {
    :unused(_, chapters) => chapters.has(heading)
    :partly_used(at, unanswered) => at == own and unanswered.has_all(numbers)
  }
}

fn describe(chapter: Chapter, header: Header) -> Text {
  "{chapter.heading()}: check the reply from {header.sender} ({header.date})"
}

fn Findings.doubt(
  edit self,
  chapter: Chapter,
  header: Header,
  why: Str,
  other_chapters: [Text] = [],
  is_news: Bool = false,
) {
  reason = Reason.unused(why, [chapter.heading()] + other_chapters)
  @doubts.push(Doubt { about: describe(chapter, header), reason, is_news })
}

// Returns none once the doubt no longer matters. `open` has the headings of the open chapters.
fn Doubt.current_line(self, saved: Book, open: Set<Text>) -> Text? {
  match @reason {
    :unused(why, chapters) => if @is_news or chapters.any(heading => open.has(heading)) {
      @line(why)
    } else {
      none
    }
    :partly_used(own, unanswered) => {
      left = still_open(saved.chapters[own], unanswered)
      if left.is_empty() { none } else { @line(may_also_answer(left)) }
    }
  }
}

fn Doubt.line(self, why: Str) -> Text { printf.replace_control_chars("{@about}: {why}.") }

fn still_open(chapter: Chapter, numbers: Set<Int>) -> List<Query> {
  chapter.queries.filter(query => not query.is_answered and numbers.has(query.number))
}

fn may_also_answer(queries: [Query]) -> Text {
  "it may also answer {queries.map(query => query.label()).join(", ")}"
}

// A doubt is repeated at each reading, so that it can't be missed, until what it concerns is done.
fn report(findings: Findings, saved: Book, count: Int) -> Text {
  claim every doubt in findings.doubts {
    if doubt.reason is :unused(why, chapters)
        and (any chapter in saved.chapters {
          chapters.has(chapter.heading()) and chapter.queries.any(query => not query.is_answered)
        }) {
      result.contains(doubt.line(why))
    }
  }

  claim every doubt in findings.doubts {
    if doubt.is_news and doubt.reason is :unused(why, _) { result.contains(doubt.line(why)) }
  }

  claim every doubt in findings.doubts {
    if doubt.reason is :partly_used(own, unanswered)
        and saved.chapters.get(own) is some(chapter)
        and (any query in chapter.queries {
          unanswered.has(query.number) and not query.is_answered
        }) {
      result.contains(doubt.line(may_also_answer(still_open(chapter, unanswered))))
    }
  }

  open = Set.of(
    saved.chapters.filter(chapter => chapter.has_open_query()).map(chapter => chapter.heading())
  )
  doubts = findings.doubts.filter_map(doubt => doubt.current_line(saved, open))
  var text = ""
  lines = findings.answers.map(line => printf.replace_control_chars(line)) + doubts
  for at, line in lines {
    invariant every done in lines[..at] { text.contains(done) }

    text.add("{line}\n")
  }

  if findings.is_cut_short {
    text.add("The mailbox is cut short, so its last message wasn't read.\n")
  }

  found = findings.answers.size.with_noun("new answer", "new answers")
  text + "Read {count.with_noun("message", "messages")}, and found {found}."
}
