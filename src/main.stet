// The command line. It reads the input and prints the results, and leaves the rest to the modules.
import cli
import file_details
import io
import system
import ./intake
import ./manifests { ByteLimit, Manifest, WhenFull }
import ./readings { Reading }
import ./receipts
import ./spans { Spans }
import ./spools
import ./stores { open_unlocked }
import ./text_batches

// Spools a buoy's readings, and sends a backlog outline first.
type Command =
  | init(folder: cli.File, Limits)                 // make an empty spool
  | set(folder: cli.File, Choice)                  // change what a full spool loses
  | add(folder: cli.File, file: cli.File?, Pace)   // add "TIME PAYLOAD" or "TIME! PAYLOAD" lines
  | batch(folder: cli.File, Contact)               // write the batch for a contact
  | ack(folder: cli.File, file: cli.File?, Trust)  // log receipts, such as 3,5,9*8db5373a
  | repair(folder: cli.File)                       // save what's intact in damaged files
  | list(folder: cli.File)                         // print the readings that are held
  | losses(folder: cli.File)                       // print the ranges that were lost or damaged
  | status(folder: cli.File)                       // check every file, and print the totals
  | decode(batch: cli.File?, Form)                 // on shore, print the readings in a batch
  | receipt(batch: cli.File?, Form)                // on shore, print the receipt for a batch

data Limits {
  capacity: ByteLimit,               // the most that the readings may take
  segment_size: ByteLimit = 65_536,  // the size at which a new file is begun
  when_full: WhenFull = :oldest,     // lose the oldest readings, or thin them all evenly
}

data Choice {
  when_full: WhenFull,  // lose the oldest readings, or thin them all evenly
}

data Pace {
  max_step: intake.MaxStep?,  // refuse a time that's more than N after the one before
}

data Contact {
  bytes: Size,     // the contact's allowance
  out: cli.File?,  // where to write the batch, in place of standard output
  text: Bool,      // write one line of base64, all of which fits the allowance
}

data Trust {
  unchecked: Bool,  // also take bare ranges, such as 1-5,9
}

data Form {
  text: Bool,  // read one line of base64, as batch --text writes
}

Command is cli.Cli
Form is cli.Cli
Trust is cli.Cli
Choice is cli.Cli { when_full as "--when-full" }
Pace is cli.Cli { max_step as "--max-step N" }
Contact is cli.Cli { bytes as "--bytes BYTES", out as "-o --out FILE" }

Limits is cli.Cli {
  capacity as "--capacity BYTES", segment_size as "--segment-size BYTES", when_full as "--when-full"
}

// A name can pass to another spool at any time, so only --out is ever written by its path.
claim never uses files except [
  files.read,
  write_within,
  io.Folder.open_or_create,
  io.Folder.open_to_edit,
  io.Folder.lock,
  io.Folder.sync,
  io.Folder.save,
  io.Folder.remove,
  io.Folder.open_to_write,
  io.File.resize,
  io.Folder.open_appender,
  io.Appender.cut_to,
  io.Appender.add,
  io.Appender.sync,
]

// The input can't be accepted.
data Refusal { message: Text }

fn read_input(file: cli.File?) -> List<u8> { io.reader_or_stdin(file?.path()).read_all() }

fn print_readings(list: [Reading]) {
  io.with_stdout(add => for reading in list { add(reading.line()) })
}

fn print_ranges(label: Str, ids: Spans) {
  if not ids.list.is_empty() { io.write_stdout("{label} {ids.ranges_text()}\n") }
}

fn print_receipt(received: [Reading]) {
  io.write_stdout(receipts.line(Spans.of_readings(received).ranges_text()))
}

// A save follows a link to a file that doesn't exist yet, and `is_within` doesn't.
fn leads_into(out: Path, folder: Path) -> Bool {
  if io.is_within(out, folder) { return true }

  // It's denied if no save would follow the link, such as one to /dev/stdout.
  target = file_details.resolve_link(out) catch io.Error { reason: :denied, .. } { return false }
  io.is_within(target, folder)
}

fn write_batch(folder: Path, allowance: Size, out: Path?, is_text: Bool) {
  // All that's sent goes through one check against this allowance.
  claim write_within.calls.size <= 1
  claim before write_within(limit, _, _) { limit == allowance }
  claim never uses Stdout except [write_within]
  claim never uses files except [files.read, open_unlocked, spools.batch, write_within]

  if out is some(path) and leads_into(path, folder) {
    fail Refusal { message: "--out can't be in the spool's folder" }
  }

  room = if is_text { text_batches.room_in(allowance) } else { allowance }
  batch = spools.batch(open_unlocked(folder), room)
  if is_text {
    write_within(allowance, text_batches.encode(batch.bytes), out)
  } else {
    write_within(allowance, batch.bytes, out)
  }

  if batch.oversized_count > 0 {
    count = batch.oversized_count.with_noun("reading", "readings")
    io.print_error("spool: left out {count} too large for this contact")
  }
}

fn write_within(allowance: Size, batch: [u8], out: Path?) {
  proved require batch.size <= allowance

  io.save_or_print(out, add => add(batch))
}

fn broken_from(offset: Int) -> Refusal {
  Refusal { message: "the batch is cut short or damaged from byte {offset}" }
}

// A contact can end at any byte, so the readings before a bad record are shown all the same.
fn show_batch(batch: [u8], show: fn([Reading]) fails io.Error) {
  var received = List<Reading>()
  readings.decode_into(batch, edit received) catch bad {
    show(received)
    fail broken_from(bad.offset)
  }

  show(received)
}

fn receive(input: [u8], is_text: Bool, show: fn([Reading]) fails io.Error) {
  if not is_text { return show_batch(input, show) }
  arrival = text_batches.decode(input)
  show_batch(arrival.bytes, show)

  // A line can break between two records or after the last, and then every record is good.
  if not arrival.is_well_formed { fail broken_from(arrival.bytes.size) }
}

fn run(command: Command) {
  match command {
    :init(folder, Limits { capacity, segment_size, when_full }) =>
      stores.create(folder.path(), Manifest { capacity, segment_size, when_full })
    :set(folder, choice) => spools.set_when_full(open_unlocked(folder.path()), choice.when_full)
    :add(folder, file, pace) => {
      spool = open_unlocked(folder.path())  // This comes first, since the input can be slow.
      addition = spools.add(spool, read_input(file), pace.max_step)
      print_ranges("added", addition.added)
      print_ranges("lost", addition.lost)
    }
    :batch(folder, contact) =>
      write_batch(folder.path(), contact.bytes, contact.out?.path(), contact.text)
    :ack(folder, file, trust) => {
      spool = open_unlocked(folder.path())
      released = spools.acknowledge(spool, read_input(file), trust.unchecked)
      print_ranges("acknowledged", released)
    }
    :repair(folder) => print_ranges("damaged", spools.repair(open_unlocked(folder.path())))
    :list(folder) => print_readings(spools.read_held(open_unlocked(folder.path())))
    :losses(folder) => io.write_stdout(spools.read_losses(open_unlocked(folder.path())))
    :status(folder) => io.write_stdout(spools.read_status(open_unlocked(folder.path())))
    :decode(batch, form) => receive(read_input(batch), form.text, print_readings)
    :receipt(batch, form) => receive(read_input(batch), form.text, print_receipt)
  }
}

fn report(exit_code: u8, message: Str) -> u8 {
  io.report(exit_code, "spool: {system.unquoted_line(message)}")
}

fn main() -> u8 {
  command = cli.read<Command>("spool") catch e { return cli.report(e) }
  run(command) catch failure {
    return match failure {
      Refusal(refusal) => report(1, refusal.message)
      intake.BadLine(bad) => report(1, "line {bad.line_number}: {bad.problem.message}")
      receipts.BadReceipt(:missing_check) => report(1, "a receipt has no check")
      receipts.BadReceipt(:wrong_check) => report(1, "a receipt doesn't match its check")
      receipts.BadReceipt(:cut_short) =>
        report(1, "the ranges don't end with a newline, so they may be cut short")
      receipts.BadReceipt(:malformed(text)) =>
        report(1, "\"{text}\" isn't a range such as 7 or 7-12")
      receipts.BadReceipt(:never_added(id)) => report(1, "reading {id} was never added")
      stores.FolderError(:not_a_spool) => report(1, "there's no spool in that folder")
      stores.FolderError(:not_empty) => report(1, "that folder isn't empty")
      stores.Damaged(damaged) => report(3, "the spool's file {damaged.file_name} is damaged")
      stores.Replaced(_) => report(3, "the spool was replaced while this command was waiting")
      spools.Inconsistent(_) => report(3, "the spool's files don't account for every reading")
      spools.CompactionFailed(failed) =>
        report(3, "the change was saved, but compaction failed: {failed.cause.unquoted()}")
      io.Error(e) => report(3, e.unquoted())
    }
  }

  0
}
