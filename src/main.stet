// The chaser's commands. Each works on the book in the current folder.
import cli
import io
import system
import unicode
import ./book { Book }
import ./calendar
import ./chapter { Chapter, Mark }
import ./config
import ./handover
import ./judging
import ./mailbox
import ./outbox
import ./problem { Problem }
import ./query
import ./query_file
import ./sending { Batch }
import ./summary
import ./written

// `deliver` is the only way to send mail, so its rules hold for every command.
claim never uses network except [outbox.deliver]

// It's given the editor's own settings, and a fresh reading of the clock.
claim before outbox.deliver(_, settings, _, _, now) {
  config.read returned settings and last calendar.now returned latest and latest == now
}

// No reminder goes out early, even if the floor has passed, unless the editor nudges its chapter.
claim before outbox.deliver(_, settings, loaded, at, now) {
  loaded.chapters[at].messages.is_empty()
    or loaded.chapters[at].is_reminder_due(settings.cadence, now.day)
    or is_nudged(loaded.chapters[at].name)
}

// Only `deliver` changes a chapter's messages.
claim never uses Chapter.record except [outbox.deliver]
claim never uses Chapter.withdraw_last_message except [outbox.deliver]

// Only a handover changes what the copyeditor is known to hold.
claim never uses Chapter.begin_handover except [handover.write]
claim never uses Chapter.finish_handover except [handover.write]

// Apart from the editor's own `close`, `answer` and `reopen`, only `take_answer` marks a query.
claim never uses Chapter.mark_by_hand except [mark]
claim never uses Chapter.take_answer except [mailbox.read]

// A reply is remembered as read only once the report on it has been written out.
claim never uses Chapter.note_reply except [mailbox.read]

claim before Book.save(_) {
  every mailbox.read returned report { print_report(report) returned _ }
}

// `Book.save` is the only way to change the record, so the rules on it hold for every command. Any
// other file is written by `save_new`, which never overwrites one.
claim never uses files except [files.read, book.lock, Book.save, io.save_new]
claim never uses io.save_new except [handover.write]

// A command that saves has read the record since it took the lock.
claim before Book.save(_) {
  book.lock returned _ and after book.lock returned _ { book.read returned _ }
}

// No query, answer or message is ever lost, so a chapter's original message stays first.
claim before Book.save(now) { last book.read returned was and now.continues(was) }

// Nor does a run lose a message that it has sent, or an answer that it has read.
claim before Book.save(now) {
  every outbox.deliver(_, _, after_sending, _, _) returned _ {
    now.only_adds_messages(after_sending)
  }
}

claim before Book.save(now) {
  every mailbox.read(_, _, after_reading) returned _ { now.only_adds_messages(after_reading) }
}

// No chapter is added that's another one respelled, whose queries would be asked again.
claim before Book.save(now) {
  last book.read returned was and now.has_no_respelling(was.chapters.size)
}

// An answered query stays answered until the editor reopens it.
claim before Book.save(now) {
  last book.read returned was and every at, earlier in was.chapters {
    every query in earlier.queries {
      if query.is_answered {
        now.has_answered(at, query.number) or is_marked_by_hand(earlier.name, query.number, false)
      }
    }
  }
}

// A query is closed only by an answer to it, or by the editor.
claim before Book.save(now) {
  last book.read returned was and every at, later in now.chapters {
    every query in later.queries {
      if query.is_answered {
        was.has_answered(at, query.number)
          or judging.is_answer_taken(later.name, query.number)
          or is_marked_by_hand(later.name, query.number, true)
      }
    }
  }
}

spec fn is_marked_by_hand(name: Str, number: Int, is_answered: Bool) -> Bool {
  any Chapter.mark_by_hand(marked, marked_number, marked_as) returned true {
    marked.name == name and marked_number == number and (marked_as is not :reopen) == is_answered
  }
}

spec fn is_nudged(name: Str) -> Bool {
  any cli.read<Command>(_, _, _, _, _) returned command {
    command is :nudge(_, names, _) and names.has(name)
  }
}

// Sends a copyeditor's queries to the author, and chases them until they're answered.
type Command =
  | load(queries: cli.File)  // add the queries in a CSV file
  // send the first message for these chapters, or for all that need one
  | send(chapters: List<Text>, Options)
  // mark the queries that are answered in an mbox file
  | read(mailbox: cli.File)
  // read an mbox file, and then send the reminders that are due. Run this daily
  | chase(mailbox: cli.File, Options)
  // read an mbox file, and then send these chapters' next reminders, even if they aren't due
  | nudge(mailbox: cli.File, chapters: Names, Options)
  // show what's still open, and how often it's been chased
  | status(View)
  // stop chasing a query that was settled some other way
  | close(chapter: Text, query: Text)
  // record an answer that came some other way, and close the query
  | answer(chapter: Text, query: Text, text: Text)
  // chase a query again, if its answer didn't settle it
  | reopen(chapter: Text, query: Text)
  // write a new CSV file of what the copyeditor hasn't been told
  | handover(file: cli.File, SheetOptions)

Command is cli.Cli

type Names = List<Text> where it.size > 0

data Options is cli.Cli {
  dry_run: Bool,  // print the messages, and send and save nothing
}

data View is cli.Cli {
  all: Bool,  // show the answered queries too
}

data SheetOptions is cli.Cli {
  all: Bool,      // add every other query too
  dry_run: Bool,  // print the sheet, and write and remember nothing
}

fn load(file: cli.File) {
  rows = query_file.parse(io.read(file.path())) catch Problem(e) {
    fail Problem { message: "{file.text()}: {e.message}" }
  }

  _lock = book.lock()
  var saved = book.read(), added = 0, corrected = 0
  kept = saved.chapters.size
  spec was = saved
  for row in rows {
    // These steps keep the rules on `Book.save` quick to prove.
    invariant saved.continues(was)

    spec before_row = saved
    at = saved.find_or_add_chapter(row.chapter)
    loaded = saved.chapters[at].load_query(row.number, row.location, row.text)
    proof book.continuing_is_transitive(was, before_row, saved)
    match loaded {
      :added => added += 1
      :corrected => corrected += 1
      :unchanged => {}
      :already_sent => fail Problem {
        message: "{file.text()}: chapter {row.chapter} query {row.number} was sent with other wording. Give the new one its own number",
      }
    }
  }

  if saved.find_respelled(kept) is some((earlier, later)) {
    fail Problem {
      message: "{file.text()}: \"{later}\" is nearly the name of the chapter \"{earlier}\". Spell each chapter's name one way",
    }
  }

  saved.save()
  Console.print(
    "Queries: {added} new, {corrected} corrected, {rows.size - added - corrected} unchanged."
  )
}

fn send(names: [Text], options: Options) {
  // It sends no reminder, and nothing for a chapter that wasn't asked for.
  claim before outbox.deliver(_, _, loaded, at, _) {
    loaded.chapters[at].messages.is_empty()
      and (names.is_empty() or names.has(loaded.chapters[at].name))
  }

  claim if succeeds and not options.dry_run {
    sending.send(batch: :first_messages(copy names)) returned _
  }

  claim if options.dry_run { outbox.deliver never called and Book.save never called }

  settings = config.read()
  _lock = book.lock()
  var saved = read_loaded_book()
  for name in names { _ = saved.require_chapter(name) }
  batch = Batch.first_messages(copy names)
  if options.dry_run { return sending.preview(settings, saved, batch) }
  sending.send(settings, edit saved, batch)
}

fn read(file: cli.File) {
  claim if succeeds { is_report_printed() }

  settings = config.read()
  _lock = book.lock()
  var saved = read_loaded_book()
  print_report(mailbox.read(settings, file, edit saved))
  saved.save()
}

fn chase(file: cli.File, options: Options) {
  // Nobody is reminded unless the whole mailbox has been read.
  claim before outbox.deliver(_, _, _, _, _) { is_report_printed() }
  claim if succeeds { is_report_printed() }

  // It sends no chapter's first message.
  claim before outbox.deliver(_, _, loaded, at, _) { not loaded.chapters[at].messages.is_empty() }
  claim if succeeds and not options.dry_run { sending.send(batch: :reminders) returned _ }
  claim if options.dry_run { outbox.deliver never called and Book.save never called }

  settings = config.read()
  _lock = book.lock()
  var saved = read_loaded_book()
  print_report(mailbox.read(settings, file, edit saved))
  if options.dry_run { return sending.preview(settings, saved, :reminders) }
  saved.save()
  sending.send(settings, edit saved, :reminders)
}

fn nudge(file: cli.File, names: [Text], options: Options) {
  // It sends no first message, and nothing for a chapter that wasn't named.
  claim before outbox.deliver(_, _, loaded, at, _) {
    not loaded.chapters[at].messages.is_empty() and names.has(loaded.chapters[at].name)
  }

  // The queries are as the mailbox left them, so none that it closed is asked.
  claim before outbox.deliver(_, _, loaded, _, _) {
    last mailbox.read(_, given, after_reading) returned _
      and given == file
      and loaded.only_adds_messages(after_reading)
  }

  claim before outbox.deliver(_, _, _, _, _) { is_report_printed() }
  claim if succeeds { is_report_printed() }

  // A wrong name stops it before any reply is read.
  claim before mailbox.read(_, _, loaded) {
    every name in names {
      any chapter in loaded.chapters { chapter.name == name }
    }
  }

  claim if succeeds and not options.dry_run {
    last sending.choose_nudges(_, chosen_from, named) returned chosen
      and named == names
      and last mailbox.read(_, _, after_reading) returned _
      and chosen_from == after_reading
      and sending.send(batch: chosen) returned _
  }

  claim if options.dry_run { outbox.deliver never called and Book.save never called }

  settings = config.read()
  _lock = book.lock()
  var saved = read_loaded_book()
  for name in names { _ = saved.require_chapter(name) }
  print_report(mailbox.read(settings, file, edit saved))
  batch = sending.choose_nudges(settings, saved, names)
  if options.dry_run { return sending.preview(settings, saved, batch) }
  saved.save()
  sending.send(settings, edit saved, batch)
}

// Some lines are given at only one reading, so the run mustn't go on if they're lost.
fn print_report(report: Str) {
  claim if succeeds { io.write_stdout("{report}\n") returned _ }

  io.write_stdout("{report}\n")
}

spec fn is_report_printed() -> Bool {
  last mailbox.read returned report and print_report(report) returned _
}

fn status(view: View) {
  saved = read_loaded_book()
  Console.print(summary.describe(saved, config.read().cadence, calendar.now().day, view.all))
}

fn mark(name: Str, label: Str, given: Mark) {
  claim before Chapter.mark_by_hand(marked, number, marked_as) {
    marked.name == name and query.parse_number(label) == number and marked_as == given
  }

  _lock = book.lock()
  var saved = read_loaded_book()
  at = saved.require_chapter(name)
  heading = saved.chapters[at].heading()
  missing = Problem { message: "{heading} has no query {label}" }
  number = query.parse_number(label) else fail missing
  if not saved.chapters[at].mark_by_hand(number, given) { fail missing }
  saved.save()
  Console.print(match given {
    :close => "{heading}: Q{number} is closed."
    :answer(text) => "{heading}: Q{number} answered: {text}"
    :reopen => "{heading}: Q{number} is open."
  })
}

fn trim_answer(text: Str) -> Text {
  if written.trim(text).is_empty() { fail Problem { message: "the answer is blank" } }
  unicode.trim(text)
}

fn hand_over(file: cli.File, options: SheetOptions) {
  claim if options.dry_run { io.save_new never called and Book.save never called }

  if options.dry_run { return handover.preview(read_loaded_book(), options.all) }
  _lock = book.lock()
  handover.write(file, read_loaded_book(), options.all)
}

// An empty book most likely means the wrong folder, which mustn't look like "nothing is open".
fn read_loaded_book() -> Book {
  saved = book.read()
  if saved.chapters.is_empty() {
    fail Problem { message: "no queries are loaded in this folder" }
  }

  saved
}

fn run(command: Command) {
  claim before mark(name, label, given) {
    match given {
      :close => command == Command.close(name, label)
      :answer(text) => command is :answer(named, labeled, typed)
        and (named, labeled) == (name, label)
        and text == unicode.trim(typed)
      :reopen => command == Command.reopen(name, label)
    }
  }

  match command {
    :load(file) => load(file)
    :send(names, options) => send(names, options)
    :read(file) => read(file)
    :chase(file, options) => chase(file, options)
    :nudge(file, names, options) => nudge(file, names, options)
    :status(view) => status(view)
    :close(name, label) => mark(name, label, :close)
    :answer(name, label, text) => mark(name, label, :answer(trim_answer(text)))
    :reopen(name, label) => mark(name, label, :reopen)
    :handover(file, options) => hand_over(file, options)
  }
}

fn main() -> u8 {
  command = cli.read<Command>("chaser") catch e { return cli.report(e) }
  run(command) catch e {
    return match e {
      Problem(problem) => io.report(1, "chaser: {system.unquoted_line(problem.message)}")
      else => io.report(1, "chaser: {e}")
    }
  }

  0
}
