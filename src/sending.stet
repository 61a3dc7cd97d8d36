// Goes through the book's chapters, and sends or previews the messages that are due.
import io
import system
import time
import zone
import ./book { Book }
import ./config { Config }
import ./letter
import ./outbox
import ./problem { Problem }

pub fn today() -> time.Date { zone.local(system.time_zone()).to_local(Clock.now()).date }

// `due` has the positions of the chapters.
pub fn preview(config: Config, saved: Book, due: [Int]) {
  for at in due {
    Console.print(letter.write(config, saved.chapters[at]).preview())
  }

  Console.print("Dry run: {due.size.with_noun("message", "messages")} would be sent.")
}

// A refused message doesn't hold up the other chapters, but trouble with the server ends the run.
pub fn send(config: Config, edit saved: Book, due: [Int], day: time.Date) {
  server = outbox.mail_server()
  var refusals = 0
  for at in due {
    heading = saved.chapters[at].heading()
    next = letter.write(config, saved.chapters[at])
    match outbox.deliver(server, edit saved, at, next, day) {
      :sent => Console.print("{heading}: sent {next.listed.map(number => "Q{number}").join(", ")}.")
      :refused(reason) => {
        refusals += 1
        io.print_error("chaser: {heading} wasn't sent: {reason}")
      }
      :server_down(reason) => fail Problem {
        message: "stopped at {heading}, which wasn't sent: {reason}",
      }
      :perhaps_sent(reason) => fail Problem {
        message: "stopped at {heading}, which may have been sent, and won't be sent again: {reason}",
      }
    }
  }

  if refusals > 0 {
    fail Problem { message: "{refusals} of {due.size} not sent. Run this again to retry" }
  }
}
