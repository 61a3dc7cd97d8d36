// A reply in which no answer is found is pointed out at least once.
import tasks
import server/scenarios { run_command, write_file }
import ../main { OneToThree, Reading, output, with_sent_book }
import ./mail { check_line, no_answer, read_mail, reply_to, sent_id }

test "a correction is pointed out at its first reading, even if its chapter is done"
    with scenarios {
  with_sent_book(() => {
    expect read_mail([
      reply_to(sent_id(3), "Q1: 1987.", id: 1),
      reply_to(sent_id(3), "Sorry, I was wrong: the date is 1978.", id: 2),
      reply_to(sent_id(3), "I am away.", id: 3, headers: ["Auto-Submitted: auto-replied"]),
      reply_to(sent_id(3), "Thank you."),
      reply_to(sent_id(1), "I'll look at these on Monday.", id: 5),
    ]) == """
      Preface: Q1 answered: 1987.
      {check_line("Preface", no_answer)}
      {check_line("Preface", no_answer)}
      {check_line("Chapter 2", no_answer)}
      Read 5 messages, and found 1 new answer.
      """
    expect output("read in.mbox") == """
      {check_line("Preface", no_answer)}
      {check_line("Chapter 2", no_answer)}
      Read 5 messages, and found 0 new answers.
      """
  })
}

// A reply to the Preface in which no answer is found. An automatic one has no reason.
table Answerless | text: Str               | reason: Str {
  correction     | "Sorry, it's 1978."     | "no answer was found in it"
  empty          | ""                      | "no answer was found in it"
  turning        | "Chapter 2\nQ1: Jones." | "it turns to Chapter 2, and the answers after that weren't taken"
  automatic      | "I am away."            | ""
}

type Happening = arrives(Answerless, id: OneToThree?) | read(Reading) | mark(is_closed: Bool)
type Happenings = List<Happening> where it.size <= 10

test "a reply with no answer is pointed out until a reading is saved, and while its chapter is open" (
  happenings: Happenings,
) with scenarios {
  with_sent_book(() => {
    for query in ["2 1", "2 2", "2 3", "Preface 1"] { _ = output("close {query}") }
    var mail = "", arrived = List<(Answerless, Int?)>(), known = Set<Int>(), is_open = false
    for happening in happenings + [Happening.read(:read), :read(:read)] {
      match happening {
        :arrives(kind, id) => {
          known_as = id.map(number => Int(number))
          headers: List<Text> = if kind is :automatic { ["X-Autoreply: yes"] } else { [] }
          mail.add(reply_to(sent_id(3), kind.text, known_as, headers))
          arrived.push((kind, known_as))
        }
        :mark(is_closed) => {
          _ = output("{if is_closed { "close" } else { "reopen" }} Preface 1")
          is_open = not is_closed
        }
        :read(reading) => {
          var seen = known, expected = ""
          for (kind, id) in arrived {
            if kind is :automatic { continue }
            is_first = if id is some(number) { seen.add(number) } else { true }
            if is_first or is_open { expected.add("{check_line("Preface", kind.reason)}\n") }
          }

          write_file("in.mbox", mail)
          expect output(reading.command).cut_text("Read ").0 == expected
          if not reading.is_dry { known = seen }
        }
      }
    }
  })
}

test "whatever fails, a reply with no answer is pointed out at least once" with scenarios {
  reading = each(Reading.read, :chase, :nudge)
  with_sent_book(() => {
    _ = output("close Preface 1")
    write_file("in.mbox", reply_to(sent_id(3), "Sorry, it's 1978.", id: 1))
    first = simulate(() => run_command(reading.command))
    expect (first.stdout + output("read in.mbox")).contains(check_line("Preface", no_answer))
  })
}

test "a reply is pointed out again if the report was lost" with scenarios {
  reading = each(Reading.read, :chase, :nudge)
  with_sent_book(() => {
    _ = output("close Preface 1")
    write_file("in.mbox", reply_to(sent_id(3), "Sorry, it's 1978.", id: 1))
    unheard = scenarios.start_command(reading.command, has_piped_output: true)
    unheard.close_output()
    expect unheard.wait_for_exit(1m) != 0
    expect output("read in.mbox").starts_with(check_line("Preface", no_answer))
  })
}

test "of two readings at the same time, one points out a new reply" with scenarios {
  with_sent_book(() => {
    _ = output("close Preface 1")
    write_file("in.mbox", reply_to(sent_id(3), "Sorry, it's 1978.", id: 1))
    reports = simulate(only: [], () => tasks.map_index(2, at => output(Reading.all[at].command)))
    expect reports.join("\n").count(no_answer) == 1
  })
}
