// Helpers for the tests in src/commands/, which run the real main on a simulated machine.
import file_details
import sim
import server/scenarios {
  CommandResult, check_all_or_nothing, check_concurrent, main_host, power_loss, read_file_bytes,
  run_command, start_command, write_file,
}
import ./fixtures { Harm, inflict, numbered_lines }

pub fn with_tool(scene: fn()) { scenarios.run(main, autostart: false, scene) }

pub fn refused(message: Str) -> CommandResult {
  CommandResult { exit_code: 1, stderr: "spool: {message}\n" }
}

// Runs a command that has to succeed, and returns what it prints.
pub fn output_of(arguments: Str, input: [u8] = []) -> Text {
  outcome = run_command(arguments, input)
  expect outcome == CommandResult { stdout: outcome.stdout }
  outcome.stdout
}

pub fn on_disk(change: fn() fails io.Error) {
  main_host().run_function(() => change() catch e { panic("{e}") })
}

pub fn link(at: Path, target: Path) { on_disk(() => file_details.make_symlink(target, at)) }

pub fn size_of_file(name: Str) -> Size? { read_file_bytes("s/{name}")?.size }

pub fn saved_manifest() -> Manifest {
  saved = read_file_bytes("s/manifest") else panic("there's a spool")
  manifests.decode(saved) else panic("its manifest is whole")
}

// The machine's files, or just those whose paths begin with `prefix`.
pub fn all_files(prefix: Str = "") -> Map<Text, List<u8>> {
  var files = main_host().edit_disk(disk => copy disk.files)
  files.retain((path, _) => path.starts_with(prefix))
  files
}

pub fn damage(name: Str, harm: Harm) {
  path = "s/{name}"
  sound = read_file_bytes(path)
  main_host().edit_disk(disk => inflict(harm, edit disk.files, path))
  expect read_file_bytes(path) != sound
}

pub fn flip_bit(name: Str, at: u8) { damage(name, :flip(at, 1)) }

// What the shore would print after a contact with this allowance.
pub fn contact(allowance: Int) -> Text {
  expect output_of("batch s --bytes {allowance} --out batch") == ""
  expect read_file_bytes("batch") is some(sent) and sent.size <= allowance
  output_of("decode batch")
}

pub fn ids_in(listing: Str) -> Text { listing.lines().map(line => line.cut(' ').0).join(" ") }

pub fn next_ids() -> Text { ids_in(contact(1000)) }

// A spool in the folder s, whose segments hold four of its nine readings of 10 bytes.
pub fn with_nine_readings(capacity: Int = 1000, options: Str = "", scene: fn()) {
  with_tool(() => {
    expect output_of("init s --capacity {capacity} --segment-size 40 {options}") == ""
    expect output_of("add s", numbered_lines(9)) == "added 1-9\n"
    scene()
  })
}

pub fn with_busy_spool(scene: fn()) {
  with_nine_readings(capacity: 100, () => {
    _ = output_of("ack s", receipts.line("1,7"))
    scene()
  })
}

// After `scattered_receipt`, each segment keeps two readings. The fourth waits for the second round
// of compaction, and has room for one more.
pub fn with_four_segments(scene: fn()) {
  with_tool(() => {
    _ = output_of("init s --capacity 1000 --segment-size 60")
    _ = output_of("add s", numbered_lines(23, first: 1, step: 1))
    scene()
  })
}

pub const scattered_receipt = receipts.line("3-6,9-12,15-18,21-23")

// A spool in r, where the user has saved two receipts, and acknowledged each.
pub fn with_saved_receipts(scene: fn()) {
  with_tool(() => {
    expect output_of("init r --capacity 1000 --segment-size 36") == ""
    expect output_of("add r", numbered_lines(9, "calm", first: 210)) == "added 1-9\n"
    write_file("r/20270106.ack", "1-3,5*bc207b1d\n")
    write_file("r/20270107.ack", "9*1a2cc12c\n")
    expect output_of("ack r r/20270106.ack") == "acknowledged 1-3,5\n"
    expect output_of("ack r r/20270107.ack") == "acknowledged 9\n"
    scene()
  })
}

// Between them, these append to and rewrite a log, drop readings, and compact in several rounds.
pub table Run   | arguments: Str         | input: Str {
  add_with_room | "add s"                | "100 abc\n"
  add_when_full | "add s"                | "101 abc\n110! abc\n120 abc\n130 abc\n140 abc\n150 abc\n"
  ack_one       | "ack s"                | receipts.line("2")
  ack_most      | "ack s"                | receipts.line("1-4,6,8")
  ack_edges     | "ack s"                | receipts.line("2,6,8")
  list          | "list s"               | ""
  batch         | "batch s --bytes 1000" | ""
}

// Only a batch shows the times in the log of acknowledgments, which decide its order.
pub const state_commands: List<Text> = ["list s", "losses s", "batch s --bytes 1000"]

test "two commands at once act as if one ran after the other" with scenarios {
  set_time_limit(120s)
  (first, second) = (each(Run.all), each(Run.all))
  with_busy_spool(
    () => check_concurrent(
      first.arguments,
      second.arguments,
      reads: state_commands,
      first_input: first.input,
      second_input: second.input,
    )
  )
}

test "whatever fails, a change is made completely or not at all" with scenarios {
  set_time_limit(120s)
  change = each(Run.add_with_room, Run.add_when_full, Run.ack_one, Run.ack_most, Run.ack_edges)
  with_busy_spool(() => check_all_or_nothing(change.arguments, change.input, reads: state_commands))
}

test "whatever fails, a spool is thinned completely or not at all" with scenarios {
  set_time_limit(120s)
  with_nine_readings(capacity: 100, options: "--when-full thin", () => {
    _ = output_of("ack s", receipts.line("1,7"))
    check_all_or_nothing("add s", Run.add_when_full.input, reads: state_commands)
  })
}

test "whatever fails, set happens completely or not at all" with scenarios {
  with_busy_spool(
    () => check_all_or_nothing("set s --when-full thin", reads: state_commands + ["status s"])
  )
}

test "set and another command at once act as if one ran after the other" with scenarios {
  set_time_limit(120s)
  (set, other) = ("set s --when-full thin", each(Run.add_when_full, Run.ack_most))
  reads = state_commands + ["status s"]
  with_busy_spool(() => if each(true, false) {
    check_concurrent(set, other.arguments, reads: reads, second_input: other.input)
  } else {
    check_concurrent(other.arguments, set, reads: reads, first_input: other.input)
  })
}

// The bytes in the spool's folder, other than the manifest and those that it counts.
fn leftover_size() -> Int {
  manifest = saved_manifest()
  total = all_files("s/").values().sum(contents => Int(contents.size))
  total - manifest.encode().size - manifest.files().sum(extent => Int(extent.size))
}

test "whatever fails, the next writer gets all of the room back" with scenarios {
  set_time_limit(120s)
  change = each(Run.add_with_room, Run.add_when_full, Run.ack_one, Run.ack_most, Run.ack_edges)
  with_busy_spool(() => {
    // Freeing room isn't durable, so the power may fail before the next writer, but not after it.
    _ = simulate(except: [:power_loss], () => run_command(change.arguments, change.input))
    if each(false, true) { power_loss() }
    _ = output_of("ack s")
    expect leftover_size() == 0
  })
}

test "whatever fails, two rounds that both copy readings lose none" with scenarios {
  set_time_limit(120s)
  with_four_segments(() => check_all_or_nothing("ack s", scattered_receipt, reads: state_commands))
}

// A failed sync loses whole blocks of 4,096 bytes, and these readings cross them.
test "whatever fails, a round that fills several large segments loses nothing" with scenarios {
  set_time_limit(120s)
  with_tool(() => {
    _ = output_of("init s --capacity 100000 --segment-size 6500")
    _ = output_of("add s", numbered_lines(22, "x".repeat(2100), first: 0, step: 1))
    receipt = receipts.line("1-2,4-5,7-8,10-11,13-14,16-17,19-20")
    check_all_or_nothing("ack s", receipt, reads: ["list s"])
  })
}

// This receipt moves an edge of each logged range, and has the log rewritten. If either edge kept
// its old time, readings 3 to 5 would go in another order.
test "after an interrupted ack, the next batch fills the old gaps or the new ones" with scenarios {
  (before, after) = ("9 4 2 5 3 6 8", "9 4 3 5")
  with_busy_spool(() => {
    expect next_ids() == before
    outcome = simulate(() => run_command("ack s", Run.ack_edges.input))
    power_loss()
    ids = next_ids()
    expect ids == after or (ids == before and outcome.exit_code != 0)

    _ = output_of("ack s", Run.ack_edges.input)
    expect next_ids() == after and size_of_file("00000000.ack") is none
  })
}

test "whatever fails, init makes a whole spool or none" with scenarios {
  with_tool(() => check_all_or_nothing("init s --capacity 100", reads: ["status s"]))
}

test "an id that has been sent never goes to another reading" with scenarios {
  with_nine_readings(() => {
    _ = simulate(() => run_command("add s", "100 first\n"))
    _ = contact(1000)
    receipt = output_of("receipt batch")
    power_loss()

    _ = output_of("add s", "110 second\n")
    _ = output_of("ack s", receipt)
    expect output_of("list s").ends_with(" 110 second\n")
  })
}

test "an ack that's held up while its spool is replaced leaves the new one alone" with scenarios {
  with_nine_readings(() => {
    ack = start_command("ack s")
    expect ack.wait_for_exit(1s) is none
    on_disk(() => io.rename("s", "old"))
    _ = output_of("init s --capacity 5000")
    expect output_of("add s", "20 x\n30 y\n40 z\n") == "added 1-3\n"
    ack.type_text(receipts.line("1-3"))
    ack.close_input()
    expect ack.wait_for_exit(1s) == 0 and ack.stdout() == "acknowledged 1-3\n"
    expect output_of("list s") == "1 20 x\n2 30 y\n3 40 z\n"
    expect output_of("list old").starts_with("4 40 abc\n")
  })
}

// The ways to clear the name s for a new spool. For `relink`, s is a link to the spool's folder.
table Clearing | new_folder: Str {
  move         | "s/"
  remove       | "s/"
  empty        | "s/"
  relink       | "new/"
}

fn with_spool_to_replace(how: Clearing, scene: fn()) {
  with_busy_spool(() => {
    if how is :relink {
      on_disk(() => io.rename("s", "old"))
      link("s", "old")
    }

    scene()
  })
}

fn clear_the_name(how: Clearing) {
  match how {
    :move => io.rename("s", "old")
    :remove => io.remove_tree("s")
    :empty => for name in io.list_names("s") { io.remove("s/{name}") }
    :relink => {
      io.make_folders("new")
      io.remove("s")
      file_details.make_symlink("new", "s")
    }
  }
}

// Returns the new spool's files. If a command is still writing in a folder that's emptied, init
// waits for it, and then makes no spool.
fn replace_spool(how: Clearing) -> Map<Text, List<u8>>? {
  on_disk(() => clear_the_name(how))
  made = run_command("init s --capacity 100 --segment-size 40")
  if how is :empty and made == refused("that folder isn't empty") { return none }
  expect made == CommandResult {}
  expect output_of("add s", numbered_lines(9, "new")) == "added 1-9\n"
  files = all_files(how.new_folder)
  expect files.has("{how.new_folder}manifest")
  files
}

fn expect_new_spool_to_have(files: Map<Text, List<u8>>?, how: Clearing) {
  expect all_files(how.new_folder) == files
  expect output_of("list s").ends_with("9 90 new\n")
}

test "whenever its spool is replaced, and however, no command changes the new one" with scenarios {
  set_time_limit(120s)
  (arguments, input) = each(
    ("add s", Run.add_when_full.input),
    ("ack s", Run.ack_most.input),
    ("set s --when-full thin", ""),
    ("repair s", ""),
  )

  // A command's first operation opens the folder. If that's reused, it needs the manifest too.
  how = each(Clearing.all)
  begun_by = if how is :empty { 5 } else { 2 }
  operation = each(begun_by..=200)
  with_spool_to_replace(how, () => {
    if arguments == "repair s" { on_disk(() => io.save("s/00000003.seg", "x")) }
    (outcome, replaced) = sim.pause_at_file_operation(
      operation,
      5s,
      () => run_command(arguments, input),
      _ => replace_spool(how),
    )

    if operation == 200 { expect replaced is none }  // So no later operation is left out.
    expect outcome.exit_code is 0 | 3
    if replaced is some(some(files)) { expect_new_spool_to_have(files, how) }
  })
}

test "a command that's waiting for its input keeps to its own spool, or else fails" with scenarios {
  (change, how) = (each(Run.add_with_room, Run.ack_most), each(Clearing.all))
  with_spool_to_replace(how, () => {
    command = start_command(change.arguments)
    expect command.wait_for_exit(1s) is none
    files = replace_spool(how)
    command.type_text(change.input)
    command.close_input()
    expect command.wait_for_exit(1s) == if how is :move | :relink { 0 } else { 3 }
    expect_new_spool_to_have(files, how)
  })
}

test "receipts that are saved in the spool's folder stay there" with scenarios {
  with_saved_receipts(() => {
    expect read_file_bytes("r/20270106.ack") == "1-3,5*bc207b1d\n".bytes
    expect read_file_bytes("r/20270107.ack") == "9*1a2cc12c\n".bytes
  })
}

// A name like the spool's own, whose number is too high for a small spool or has too many zeros.
data Lookalike { number: u64, zeros: u8, kind: manifests.FileKind }

fn Lookalike.name(self) -> Text {
  width = @zeros % 3 + if @number < 20 { 9 } else { 8 }
  "{"{@number}".pad_start(width, '0')}.{@kind.extension}"
}

test "every command leaves the user's files alone, and answers as if they weren't there" (
  lookalikes: List<Lookalike>,
) with scenarios {
  set_time_limit(120s)
  history: List<(Text, Text)> = [("list s", ""), ("init s --capacity 100 --segment-size 40", "")]
    + [("add s", numbered_lines(9))]
    + Run.all.map(run => (copy run.arguments, copy run.input))
    + [("set s --when-full thin", ""), ("repair s", ""), ("losses s", ""), ("status s", "")]

  with_tool(() => {
    (cluttered, tidy) = (main_host(), scenarios.host("tidy"))
    var saved = Set<Text>()
    for (arguments, input) in history {
      // With no manifest, eight digits that begin with 0 are taken for what's left of a spool.
      for name in lookalikes.map(file => file.name()) {
        is_safe = size_of_file("manifest") is not none or name[0] != '0' or name[8] != '.'
        if is_safe and not saved.has(name) {
          cluttered.write_file("s/{name}", "mine")
          saved.add(name)
        }
      }

      if arguments == "repair s" {
        segment = "s/{saved_manifest().segments[0].file_name()}"
        for host in [cluttered, tidy] { host.write_file(segment, "") }
      }

      expect cluttered.run_command(arguments, input) == tidy.run_command(arguments, input)
      for name in saved { expect cluttered.read_file("s/{name}") == "mine" }
    }
  })
}

test "whatever fails as leftover files are made or freed, the next writer frees them"
    with scenarios {
  set_time_limit(120s)
  lines = numbered_lines(20, first: 100, step: 1)
  with_nine_readings(() => {
    if each(true, false) {
      _ = simulate(() => run_command("add s", lines))
    } else {
      committed = all_files()["s/manifest"]
      _ = output_of("add s", lines)
      on_disk(() => io.save("s/manifest", committed))
      _ = simulate(() => run_command("ack s"))
    }

    _ = output_of("ack s")
    listed = saved_manifest().segments.map(extent => "s/{extent.file_name()}")
    expect all_files("s/").keys().sorted() == listed + ["s/manifest"]
  })
}
