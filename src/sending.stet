// Goes through the book's chapters, and sends or previews the messages that are due.
import io
import time
import ./book { Book }
import ./calendar
import ./chapter { Chapter, Obstacle }
import ./config { Config }
import ./letter
import ./outbox
import ./problem { Problem }

// What a command sends.
pub type Batch =
  | first_messages(List<Text>)  // for the chapters with these names, or for all if there are none
  | reminders                   // those that are due
  | nudges(List<Text>)          // the next reminder for just these chapters, due or not

fn Batch.includes(self, chapter: Chapter, config: Config, day: time.Date) -> Bool {
  match self {
    :first_messages(names) =>
      chapter.is_first_message_due() and (names.is_empty() or names.has(chapter.name))
    :reminders => chapter.is_reminder_due(config.cadence, day)
    :nudges(names) =>
      names.has(chapter.name) and chapter.obstacle_to_nudge(config.cadence, day) is none
  }
}

// Says why each named chapter that can't be nudged is passed over, and returns a batch of the rest.
pub fn choose_nudges(config: Config, saved: Book, names: [Text]) -> Batch {
  // A named chapter is left out only if it isn't being chased, or the floor hasn't passed.
  claim if succeeds {
    result is :nudges(kept)
      and (every name in kept { names.has(name) })
      and last calendar.now returned now
      and every chapter in saved.chapters {
        if names.has(chapter.name)
            and not chapter.messages.is_empty()
            and chapter.may_be_sent(config.cadence.floor_days, now.day) {
          kept.has(chapter.name)
        }
      }
  }

  day = calendar.now().day
  var chosen = List<Text>()
  for chapter in saved.chapters {
    if not names.has(chapter.name) { continue }
    match chapter.obstacle_to_nudge(config.cadence, day) {
      none => chosen.push(chapter.name)
      some(obstacle) => Console.print("{chapter.heading()}: {describe_obstacle(obstacle)}")
    }
  }

  :nudges(chosen)
}

fn describe_obstacle(obstacle: Obstacle) -> Text {
  match obstacle {
    :nothing_open => "nothing is open."
    :not_sent => "not sent yet."
    :too_soon(days_left) =>
      "too soon after its last message. It can be nudged in {days_left.with_noun("day", "days")}."
  }
}

pub fn preview(config: Config, saved: Book, batch: Batch) {
  day = calendar.now().day
  due = saved.chapters.filter(chapter => batch.includes(chapter, config, day))
  for chapter in due { Console.print(letter.write(config, chapter).preview()) }
  Console.print("Dry run: {due.size.with_noun("message", "messages")} would be sent.")
}

// A refused message doesn't hold up the other chapters, but trouble with the server ends the run.
pub fn send(config: Config, edit saved: Book, batch: Batch) {
  // A run that succeeds has sent one message for each chapter that was due all the while.
  claim if succeeds {
    every at, was in (old saved).chapters {
      if is_due_throughout(batch, was, config) { has_one_more_message(saved, at, was) }
    }
  }

  server = outbox.mail_server()
  var due = 0, refused = 0
  for at in 0..saved.chapters.size {
    invariant saved.only_adds_messages(old saved)
    invariant every outbox.deliver(_, _, after_sending, _, _) returned _ {
      saved.only_adds_messages(after_sending)
    }

    invariant every later in at..saved.chapters.size {
      saved.chapters[later] == (old saved).chapters[later]
    }

    invariant refused >= 0
    invariant if refused == 0 {
      every done, was in (old saved).chapters[..at] {
        if is_due_throughout(batch, was, config) { has_one_more_message(saved, done, was) }
      }
    }

    now = calendar.now()  // A slow run may pass midnight.
    if not batch.includes(saved.chapters[at], config, now.day) { continue }
    due += 1
    what = describe_next(saved.chapters[at])
    match outbox.deliver(server, config, edit saved, at, now) {
      :sent => Console.print("Sent {what}.")
      :refused(reason) => {
        refused += 1
        io.print_error("chaser: couldn't send {what}: {reason}")
      }
      :server_down(reason) => fail Problem {
        message: "couldn't send {what}, and stopped: {reason}",
      }
      :perhaps_sent(reason) => fail Problem {
        message: "stopped at {what}, which may have been sent, and won't be sent again: {reason}",
      }
    }
  }

  if refused > 0 {
    fail Problem { message: "{refused} of {due} not sent. Run this again to retry" }
  }

  if due == 0 { Console.print("Nothing is due to be sent.") }
}

spec fn is_due_throughout(batch: Batch, chapter: Chapter, config: Config) -> Bool {
  every calendar.now() returned now {
    match batch {
      :first_messages(names) => chapter.messages.is_empty()
        and (any query in chapter.queries { not query.is_answered })
        and (names.is_empty() or names.has(chapter.name))
      :reminders => chapter.is_reminder_due(config.cadence, now.day)
      :nudges(names) => names.has(chapter.name)
        and not chapter.messages.is_empty()
        and chapter.may_be_sent(config.cadence.floor_days, now.day)
    }
  }
}

spec fn has_one_more_message(book: Book, at: Int, earlier: Chapter) -> Bool {
  book.chapters.get(at) is some(chapter) and chapter.messages.size == earlier.messages.size + 1
}

fn describe_next(chapter: Chapter) -> Text {
  kind = if chapter.messages.is_empty() {
    "the first message"
  } else {
    "reminder {chapter.messages.size}"
  }

  "{kind} for {chapter.heading()} ({chapter.open_queries().map(query => query.label()).join(", ")})"
}
