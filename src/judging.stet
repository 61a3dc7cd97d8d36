// Takes the answers in one reply, and decides what the editor should check about it.
import ./answers { Answer, Found }
import ./chapter { Chapter }
import ./config { Config }
import ./outline { Outline }
import ./query { Number }
import ./reply { Body, Header }
import ./rereading { Given, Received }

// A message that refers to one of the chaser's, in the thread of the chapter at `own`.
pub data Reply { header: Header, message: [u8], own: Int }

// What one reading of a reply came to.
pub data Verdict {
  own: Int,
  sender: Text,
  date: Text,
  new_answers: List<(Number, Text)> = [],  // each one's query, and its first paragraph
  doubts: List<Doubt> = [],
}

// A reason for the editor to read a reply herself. It's news at the first reading of a reply that
// has no answer, since that may be a correction to a chapter that's done.
pub type Doubt =
  // The reply, or a part of it, couldn't be used.
  | wrong_sender
  | no_answer(is_news: Bool)
  | turn(to: Text, concerns: Set<Text>, is_news: Bool)  // These are other chapters' headings.
  | not_asked(Number)
  | mentions(unanswered: Set<Int>)
  // An answer was new at this reading, and the sheet may lack some of it.
  | lost_formatting
  | cut_off(Number)

pub fn judge(config: Config, contents: Outline, mail: Reply, edit chapter: Chapter) -> Verdict {
  claim chapter.only_adds_answers(old chapter) and is_closed_by_answers(chapter, old chapter)
  claim result.own == mail.own

  // No answer in the author's reply is left out.
  claim if config.author.writes_from(mail.header.sender) and not mail.header.is_automatic {
    last Body.find_answers returned found
      and every answer in found.answers { Chapter.take_answer(number: answer.number) called }
  }

  claim before Body.find_answers(_, given, own, author) {
    given == contents and own == mail.own and author == config.author.name
  }

  // If answers were passed over, that raises a doubt which concerns every chapter in the reply.
  claim every Body.find_answers(_, _, _, _) returned found {
    if found.passed_over_for is some(other) {
      result.doubts.first() is some(:turn(to, concerns, _))
        and to == other
        and concerns == found.concerns
    }
  }

  // Whatever the reply mentions and doesn't answer is covered by a doubt.
  claim every Body.find_answers(_, _, _, _) returned found {
    found.unanswered.is_empty()
      or (result.doubts.first() is some(doubt) and doubt.covers(found.unanswered))
  }

  // A reply with no answer is news at its first reading, which nothing else uses up.
  claim before Chapter.note_reply(_, id) { id == mail.header.id and Body.find_answers returned _ }
  claim every Body.find_answers(_, _, _, _) returned found {
    if found.answers.is_empty()
        and (mail.header.id.is_empty() or not (old chapter).replies_read.has(mail.header.id)) {
      result.doubts.first() is some(:no_answer(true) | :turn(_, _, true))
    }
  }

  header = mail.header
  var verdict = Verdict { own: mail.own, sender: header.sender, date: header.date }
  if not config.author.writes_from(header.sender) {
    // An export often has the editor's own mail too. Anything else, such as a bounce, is of note.
    if not config.editor.writes_from(header.sender) { verdict.doubts.push(:wrong_sender) }
    return verdict
  }

  if header.is_automatic { return verdict }
  body = reply.read_body(mail.message)
  found = body.find_answers(contents, mail.own, config.author.name)
  is_first_reading = chapter.note_reply(header.id)
  (new, not_asked) = take_answers(header, found.answers, edit chapter)
  verdict.new_answers = new.map(answer => (answer.number, copy answer.text))
  verdict.doubts = unused_parts(found, not_asked, is_first_reading) + possible_losses(body, new)
  verdict
}

// Returns the answers that are new, and the numbers of those whose query wasn't asked.
fn take_answers(
  header: Header,
  found: [Answer],
  edit chapter: Chapter,
) -> (List<Answer>, List<Number>) {
  claim chapter.only_adds_answers(old chapter) and is_closed_by_answers(chapter, old chapter)
  claim every answer in found { Chapter.take_answer(number: answer.number) called }

  var new = List<Answer>(), not_asked = List<Number>(), given = Given {}
  for at, answer in found {
    // This step keeps the claims quick to prove.
    invariant every done in 0..at { Chapter.take_answer(number: found[done].number) called }

    received = Received { reply_id: header.id, text: answer.text, whole: answer.whole }
    match chapter.take_answer(header.refers_to, answer.number, received, edit given) {
      :answered | :lengthened => new.push(answer)
      :not_asked => not_asked.push(answer.number)
      :seen_before => {}
    }
  }

  (new, not_asked)
}

fn unused_parts(found: Found, not_asked: [Number], is_first_reading: Bool) -> List<Doubt> {
  var doubts = List<Doubt>()
  is_news = is_first_reading and found.answers.is_empty()
  if found.passed_over_for is some(other) {
    doubts.push(:turn(other, found.concerns, is_news))
  } else if found.answers.is_empty() {
    doubts.push(:no_answer(is_news))
  }

  doubts.append(not_asked.map(number => Doubt.not_asked(number)))

  // Any of those sends the editor to the reply already.
  if doubts.is_empty() and not found.unanswered.is_empty() {
    doubts.push(:mentions(found.unanswered))
  }

  doubts
}

fn possible_losses(body: Body, new: [Answer]) -> List<Doubt> {
  var doubts = List<Doubt>()
  if not new.is_empty() and body.loses_formatting() { doubts.push(:lost_formatting) }
  for answer in new {
    if answer.may_be_cut_off { doubts.push(:cut_off(answer.number)) }
  }

  doubts
}

// The doubt is reported while any of these queries of the reply's chapter is open.
spec fn Doubt.covers(self, numbers: Set<Int>) -> Bool {
  match self {
    :wrong_sender | :no_answer(_) | :turn(_, _, _) | :not_asked(_) => true
    :mentions(unanswered) => unanswered.has_all(numbers)
    :lost_formatting | :cut_off(_) => false
  }
}

// Each query that's been closed since `earlier` had an answer taken for it.
pub spec fn is_closed_by_answers(chapter: Chapter, earlier: Chapter) -> Bool {
  every query in chapter.queries {
    if query.is_answered {
      earlier.has_answered(query.number) or is_answer_taken(chapter.name, query.number)
    }
  }
}

pub spec fn is_answer_taken(name: Str, number: Int) -> Bool {
  any Chapter.take_answer(answered, _, answered_number, _, _) returned :answered {
    answered.name == name and answered_number == number
  }
}
