// Helpers for the tests in src/commands/, which run the real main on a simulated machine.
import file_details
import server/scenarios { CommandResult, main_host, read_file_bytes, run_command, write_file }
import ./fixtures { Harm, inflict, numbered_lines }

pub fn with_tool(scene: fn()) { scenarios.run(main, autostart: false, scene) }

pub fn refused(message: Str) -> CommandResult {
  CommandResult { exit_code: 1, stderr: "spool: {message}\n" }
}

// Runs a command that has to succeed, and returns what it prints.
pub fn output_of(arguments: Str, input: [u8] = []) -> Text {
  outcome = run_command(arguments, input)
  expect outcome == CommandResult { stdout: outcome.stdout }
  outcome.stdout
}

pub fn on_disk(change: fn() fails io.Error) {
  main_host().run_function(() => change() catch e { panic("{e}") })
}

pub fn link(at: Path, target: Path) { on_disk(() => file_details.make_symlink(target, at)) }

pub fn size_of_file(name: Str) -> Size? { read_file_bytes("s/{name}")?.size }

pub fn saved_manifest() -> Manifest {
  saved = read_file_bytes("s/manifest") else panic("there's a spool")
  manifests.decode(saved) else panic("its manifest is whole")
}

// The machine's files, or just those whose paths begin with `prefix`.
pub fn all_files(prefix: Str = "") -> Map<Text, List<u8>> {
  var files = main_host().edit_disk(disk => copy disk.files)
  files.retain((path, _) => path.starts_with(prefix))
  files
}

pub fn damage(name: Str, harm: Harm) {
  path = "s/{name}"
  sound = read_file_bytes(path)
  main_host().edit_disk(disk => inflict(harm, edit disk.files, path))
  expect read_file_bytes(path) != sound
}

pub fn flip_bit(name: Str, at: u8) { damage(name, :flip(at, 1)) }

// What the shore would print after a contact with this allowance.
pub fn contact(allowance: Int) -> Text {
  expect output_of("batch s --bytes {allowance} --out batch") == ""
  expect read_file_bytes("batch") is some(sent) and sent.size <= allowance
  output_of("decode batch")
}

pub fn ids_in(listing: Str) -> Text { listing.lines().map(line => line.cut(' ').0).join(" ") }

pub fn next_ids() -> Text { ids_in(contact(1000)) }

// A spool in the folder s, whose segments hold four of its nine readings of 10 bytes.
pub fn with_nine_readings(capacity: Int = 1000, options: Str = "", scene: fn()) {
  with_tool(() => {
    expect output_of("init s --capacity {capacity} --segment-size 40 {options}") == ""
    expect output_of("add s", numbered_lines(9)) == "added 1-9\n"
    scene()
  })
}

pub fn with_busy_spool(scene: fn()) {
  with_nine_readings(capacity: 100, () => {
    _ = output_of("ack s", receipts.line("1,7"))
    scene()
  })
}

// After `scattered_receipt`, each segment keeps two readings. The fourth waits for the second round
// of compaction, and has room for one more.
pub fn with_four_segments(scene: fn()) {
  with_tool(() => {
    _ = output_of("init s --capacity 1000 --segment-size 60")
    _ = output_of("add s", numbered_lines(23, first: 1, step: 1))
    scene()
  })
}

pub const scattered_receipt = receipts.line("3-6,9-12,15-18,21-23")

// A spool in r, where the user has saved two receipts, and acknowledged each.
pub fn with_saved_receipts(scene: fn()) {
  with_tool(() => {
    expect output_of("init r --capacity 1000 --segment-size 36") == ""
    expect output_of("add r", numbered_lines(9, "calm", first: 210)) == "added 1-9\n"
    write_file("r/20270106.ack", "1-3,5*bc207b1d\n")
    write_file("r/20270107.ack", "9*1a2cc12c\n")
    expect output_of("ack r r/20270106.ack") == "acknowledged 1-3,5\n"
    expect output_of("ack r r/20270107.ack") == "acknowledged 9\n"
    scene()
  })
}

// Between them, these append to and rewrite a log, drop readings, and compact in several rounds.
pub table Run   | arguments: Str         | input: Str {
  add_with_room | "add s"                | "100 abc\n"
  add_when_full | "add s"                | "101 abc\n110! abc\n120 abc\n130 abc\n140 abc\n150 abc\n"
  ack_one       | "ack s"                | receipts.line("2")
  ack_most      | "ack s"                | receipts.line("1-4,6,8")
  ack_edges     | "ack s"                | receipts.line("2,6,8")
  list          | "list s"               | ""
  batch         | "batch s --bytes 1000" | ""
}

// Only a batch shows the times in the log of acknowledgments, which decide its order.
pub const state_commands: List<Text> = ["list s", "losses s", "batch s --bytes 1000"]
