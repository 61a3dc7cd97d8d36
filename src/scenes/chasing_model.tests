// Compares drawn histories of loading, sending and replying with a plain model of the book.
import server/scenarios { move_clock, run_command, set_peer, write_file }
import ../main { OneToThree, output, with_book }
import ./mail { inbox, reply_to, sent_id }

type Wait = Int where 0 <= it <= 8
type Server = working | refusing | silent  // A silent one takes a message, and never says so.

table Nudged | names: Str {
  first      | "1"
  preface    | "Preface"
  both       | "Preface 1 Preface"
}

// A Bool picks the Preface, and not Chapter 1.
type Step =
  | load(Bool, OneToThree)
  | send(Server)
  | chase(Wait, Server)
  | nudge(Wait, Nudged, Server)
  | reply(to_sent: u8, OneToThree)
  | mark(Bool, OneToThree, is_closed: Bool)

type Steps = List<Step> where it.size <= 24

// A chapter as the spec describes it, with the usual cadence.
data Thread {
  name: Text,
  heading: Text,
  is_open: Map<Int, Bool>,
  sent: List<Sent> = [],
  gap: Int = 7,
}

data Sent { id: Text, day: Int, listed: List<Int> }

data Model {
  threads: List<Thread>,
  today: Int = 0,
  delivered: List<(Int, Int)> = [],  // each message's thread, and its position there
  unread: List<(Int, Int)> = [],     // each good answer's thread and query
  mailbox: Text = "",
}

fn Thread.open(self) -> List<Int> {
  @is_open.keys().filter(number => @is_open.get(number) == true).sorted()
}

// Runs `send`, `chase` or `nudge`, and checks that the author gets just the messages that are due.
fn Model.run_sending(edit self, command: Str, server: Server) {
  set_peer(
    "smtp",
    match server {
      :working => :ok
      :refusing => :down
      :silent => :drop
    },
    optional: true,
  )
  ran = run_command(command)
  var is_stopped = false, passed_over = List<Text>()
  for at, edit thread in @threads {
    is_nudged = command.starts_with("nudge") and command.words().has(thread.name)
    is_due = match thread.sent.last() {
      none => command == "send"
      some(last) if is_nudged => @today - last.day >= 2
      some(last) => command.starts_with("chase") and @today - last.day >= thread.gap
    }

    if is_nudged and thread.open().is_empty() {
      passed_over.push("{thread.heading}: nothing is open.")
    } else if is_nudged and thread.sent.is_empty() {
      passed_over.push("{thread.heading}: not sent yet.")
    } else if is_nudged and not is_due {
      wait = if thread.sent.last()?.day == @today { "2 days" } else { "1 day" }
      passed_over.push(
        "{thread.heading}: too soon after its last message. It can be nudged in {wait}."
      )
    }

    if is_stopped or not is_due or thread.open().is_empty() { continue }
    is_stopped = server is not :working
    if server is :refusing { continue }

    mail = inbox()[@delivered.size]
    expect mail.header("subject").contains(thread.heading)
    expect [1, 2, 3].filter(number => mail.body.contains("[Q{number}]")) == thread.open()
    if thread.sent.first() is some(original) {
      expect mail.header("in-reply-to") == original.id and mail.header("references") == original.id
      waited = @today - thread.sent[thread.sent.size - 1].day
      thread.gap = max(min(7 - 2 * thread.sent.size, waited - 2), 2)
    } else {
      expect not mail.text.contains("In-Reply-To")
    }

    @delivered.push((at, thread.sent.size))
    thread.sent.push(Sent { id: mail.header("message-id"), day: @today, listed: thread.open() })
  }

  expect inbox().size == @delivered.size
  expect ran.exit_code == if is_stopped { 1 } else { 0 }
  after_report = ran.stdout.cut_text("\nRead ").1 else ran.stdout
  expect after_report.lines().filter(line => line.contains(": ")).join("\n")
    == passed_over.join("\n")
}

// Lets the days pass, and exports the mailbox for a command that's about to read it.
fn Model.export_after(edit self, days: Wait) {
  move_clock(24h * days)
  @today += days
  for (at, number) in @unread { @threads[at].is_open[number] = false }
  @unread.clear()
  write_file("in.mbox", @mailbox)
}

fn Model.take_step(edit self, step: Step) {
  match step {
    :load(is_preface, number) => {
      edit thread = @threads[if is_preface { 1 } else { 0 }]
      if thread.is_open.has(number) { return }
      write_file("more.csv", "chapter,number,query\n{thread.name},{number},Why?\n")
      _ = output("load more.csv")
      thread.is_open[number] = true
    }
    :send(server) => @run_sending("send", server)
    :chase(days, server) => {
      @export_after(days)
      @run_sending("chase in.mbox", server)
    }
    :nudge(days, nudged, server) => {
      @export_after(days)
      @run_sending("nudge in.mbox {nudged.names}", server)
    }
    :reply(to_sent, number) => {
      if @delivered.is_empty() { return }
      sent = Int(to_sent) % @delivered.size
      @mailbox.add(reply_to(sent_id(sent), "Q{number}: See note {@mailbox.size}."))
      (at, position) = @delivered[sent]
      if @threads[at].sent[..position + 1].any(message => message.listed.has(number)) {
        @unread.push((at, number))
      }
    }
    :mark(is_preface, number, is_closed) => {
      edit thread = @threads[if is_preface { 1 } else { 0 }]
      if not thread.is_open.has(number) { return }
      _ = output("{if is_closed { "close" } else { "reopen" }} {thread.name} {number}")
      thread.is_open[number] = not is_closed
    }
  }
}

// Checks each query's row in the summary.
fn Model.check_status(self) {
  var expected = List<Text>()
  for thread in @threads {
    for number in thread.is_open.keys().sorted() {
      times = thread.sent.count(message => message.listed.has(number))
      state = if thread.open().has(number) { "open" } else { "answered" }
      expected.push(
        "Q{number} {state} {if times == 0 { "not sent" } else { "chased {times - 1}" }}"
      )
    }
  }

  rows = output("status --all").lines().filter(line => line.starts_with("  Q"))
  expect rows.map(row => row.words().list()[..4].join(" ")) == expected
}

test "the author's inbox and the summary agree with a plain model of the book" (steps: Steps)
    with scenarios {
  with_book(() => {
    var model = Model {
      threads: [
        Thread { name: "1", heading: "Chapter 1", is_open: Map.of_pairs([(1, true), (2, true)]) },
        Thread { name: "Preface", heading: "Preface", is_open: Map.of_pairs([(1, true)]) },
      ],
    }

    // The ending shows whatever the steps have left in the record.
    ending: List<Step> = [
      :send(:working),
      :chase(6, :working),
      :chase(1, :working),
      :chase(5, :working),
    ]
    for step in steps + ending {
      model.take_step(step)
      model.check_status()
    }
  })
}
