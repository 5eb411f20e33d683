// The command line. It reads the input and prints the results, and leaves the rest to the modules.
import cli
import io
import system
import ./readings { Reading }
import ./spans { Spans }

// Spools a buoy's readings, and sends a backlog outline first.
type Command =
  | decode(batch: cli.File?)   // on shore, print the readings in a batch
  | receipt(batch: cli.File?)  // on shore, print the ranges that acknowledge a batch

Command is cli.Cli

// The input can't be accepted.
data Refusal { message: Text }

fn read_input(file: cli.File?) -> List<u8> { io.reader_or_stdin(file?.path()).read_all() }

fn print_readings(list: [Reading]) {
  io.with_stdout(add => for reading in list { add(reading.line()) })
}

fn print_receipt(received: [Reading]) {
  io.write_stdout("{Spans.of_readings(received).ranges_text()}\n")
}

// A contact can end at any byte, so the readings before a bad record are shown all the same.
fn receive(batch: [u8], show: fn([Reading]) fails io.Error) {
  var received = List<Reading>()
  readings.decode_into(batch, edit received) catch bad {
    show(received)
    fail Refusal { message: "the batch is cut short or damaged from byte {bad.offset}" }
  }

  show(received)
}

fn run(command: Command) {
  match command {
    :decode(batch) => receive(read_input(batch), print_readings)
    :receipt(batch) => receive(read_input(batch), print_receipt)
  }
}

fn report(exit_code: u8, message: Str) -> u8 {
  io.report(exit_code, "spool: {system.unquoted_line(message)}")
}

fn main() -> u8 {
  command = cli.read<Command>("spool") catch e { return cli.report(e) }
  run(command) catch failure {
    return match failure {
      Refusal(refusal) => report(1, refusal.message)
      io.Error(e) => report(3, e.unquoted())
    }
  }

  0
}
