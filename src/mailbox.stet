// Goes through an exported mailbox, and marks the queries that the author has answered.
import cli
import ./book { Book }
import ./chapter { Chapter }
import ./config { Config }
import ./export_file { Export }
import ./judging { Reply, Verdict, is_closed_by_answers }
import ./outline { Outline }
import ./problem { Problem }
import ./reply { Body }
import ./report

// Changes the book without saving it, and returns a report.
pub fn read(config: Config, file: cli.File, edit saved: Book) -> Text {
  claim saved.only_adds_answers(old saved)
  claim every at, was in (old saved).chapters { is_closed_by_answers(saved.chapters[at], was) }

  // An answer is one that was found in the author's own reply, and comes with that reply's
  // references.
  claim before Chapter.take_answer(_, refers_to, number, received, _) {
    last reply.read_header(headed) returned header
      and last reply.read_body(message) returned body
      and message == headed
      and last Body.find_answers(searched, _, _, _) returned found
      and identical(searched, body)
      and config.author.writes_from(header.sender)
      and not header.is_automatic
      and refers_to == header.refers_to
      and received.reply_id == header.id
      and found.answers.any(
        answer => answer.number == number
          and answer.text == received.text
          and answer.whole == received.whole
      )
  }

  // A reply is compared with the whole book, and with its own chapter's place in that.
  claim before judging.judge(_, given, mail, chapter) {
    Outline.new((old saved).chapters) returned given
      and (old saved).chapters.get(mail.own)?.name == chapter.name
  }

  // The report is made from every verdict, and the book as it's left.
  claim before report.write(reported, _, _, _) {
    every judging.judge(_, _, _, _) returned verdict { reported.has(verdict) }
  }

  claim if succeeds {
    last report.write(_, reported, _, _) returned text and reported == saved and text == result
  }

  threads = chapters_by_message_id(saved)
  contents = Outline(saved.chapters)
  var export = Export(file.path()), verdicts = List<Verdict>(), count = 0
  loop {
    next = export.next() catch e {
      fail Problem { message: "can't read the mailbox {file.text()}: {e}" }
    }

    message = (next else break).bytes
    count += 1
    header = reply.read_header(message)
    own = header.refers_to.filter_map(id => threads.get(id)).first() else continue
    mail = Reply { header, message, own }
    verdicts.push(judging.judge(config, contents, mail, edit saved.chapters[own]))
  }

  report.write(verdicts, saved, count, export.is_cut_short())
}

fn chapters_by_message_id(saved: Book) -> Map<Text, Int> {
  var threads = Map<Text, Int>()
  for at, chapter in saved.chapters {
    for message in chapter.messages { threads[message.id] = at }
  }

  threads
}
