// Helpers for the tests in src/commands/, which run the real main on a simulated machine.
import file_details
import sim
import server/scenarios {
  CommandResult, check_all_or_nothing, check_concurrent, main_host, power_loss, read_file_bytes,
  remove_file, run_command, start_command, write_file,
}
import ./fixtures { Harm, inflict, numbered_lines }

pub fn with_tool(scene: fn()) { scenarios.run(main, autostart: false, scene) }

pub fn refused(message: Str) -> CommandResult {
  CommandResult { exit_code: 1, stderr: "spool: {message}\n" }
}

// Runs a command that has to succeed, and returns what it prints.
pub fn output_of(arguments: Str, input: [u8] = []) -> Text {
  outcome = run_command(arguments, input)
  expect outcome == CommandResult { stdout: outcome.stdout }
  outcome.stdout
}

pub fn on_disk(change: fn() fails io.Error) {
  main_host().run_function(() => change() catch e { panic("{e}") })
}

pub fn link(at: Path, target: Path) { on_disk(() => file_details.make_symlink(target, at)) }

pub fn size_of_file(name: Str) -> Size? { read_file_bytes("s/{name}")?.size }

pub fn saved_manifest() -> Manifest {
  saved = read_file_bytes("s/manifest") else panic("there's a spool")
  manifests.decode(saved) else panic("its manifest is whole")
}

// The machine's files, or just those whose paths begin with `prefix`.
pub fn all_files(prefix: Str = "") -> Map<Text, List<u8>> {
  var files = main_host().edit_disk(disk => copy disk.files)
  files.retain((path, _) => path.starts_with(prefix))
  files
}

pub fn damage(name: Str, harm: Harm) {
  path = "s/{name}"
  sound = read_file_bytes(path)
  main_host().edit_disk(disk => inflict(harm, edit disk.files, path))
  expect read_file_bytes(path) != sound
}

pub fn flip_bit(name: Str, at: u8) { damage(name, :flip(at, 1)) }

// What the shore would print after a contact with this allowance.
pub fn contact(allowance: Int) -> Text {
  expect output_of("batch s --bytes {allowance} --out batch") == ""
  expect read_file_bytes("batch") is some(sent) and sent.size <= allowance
  output_of("decode batch")
}

pub fn ids_in(listing: Str) -> Text { listing.lines().map(line => line.cut(' ').0).join(" ") }

pub fn next_ids() -> Text { ids_in(contact(1000)) }

// A spool in the folder s, whose segments hold four of its nine readings of 10 bytes.
pub fn with_nine_readings(capacity: Int = 1000, options: Str = "", scene: fn()) {
  with_tool(() => {
    expect output_of("init s --capacity {capacity} --segment-size 40 {options}") == ""
    expect output_of("add s", numbered_lines(9)) == "added 1-9\n"
    scene()
  })
}

pub fn with_busy_spool(scene: fn()) {
  with_nine_readings(capacity: 100, () => {
    _ = output_of("ack s", receipts.line("1,7"))
    scene()
  })
}

// After `scattered_receipt`, each segment keeps two readings. The fourth waits for the second round
// of compaction, and has room for one more.
pub fn with_four_segments(scene: fn()) {
  with_tool(() => {
    _ = output_of("init s --capacity 1000 --segment-size 60")
    _ = output_of("add s", numbered_lines(23, first: 1, step: 1))
    scene()
  })
}

pub const scattered_receipt = receipts.line("3-6,9-12,15-18,21-23")

// A spool in r, where the user has saved two receipts, and acknowledged each.
pub fn with_saved_receipts(scene: fn()) {
  with_tool(() => {
    expect output_of("init r --capacity 1000 --segment-size 36") == ""
    expect output_of("add r", numbered_lines(9, "calm", first: 210)) == "added 1-9\n"
    write_file("r/20270106.ack", "1-3,5*bc207b1d\n")
    write_file("r/20270107.ack", "9*1a2cc12c\n")
    expect output_of("ack r r/20270106.ack") == "acknowledged 1-3,5\n"
    expect output_of("ack r r/20270107.ack") == "acknowledged 9\n"
    scene()
  })
}

// Between them, these append to and rewrite a log, drop readings, and compact in several rounds.
pub table Run   | arguments: Str         | input: Str {
  add_with_room | "add s"                | "100 abc\n"
  add_when_full | "add s"                | "101 abc\n110! abc\n120 abc\n130 abc\n140 abc\n150 abc\n"
  ack_one       | "ack s"                | receipts.line("2")
  ack_most      | "ack s"                | receipts.line("1-4,6,8")
  ack_edges     | "ack s"                | receipts.line("2,6,8")
  list          | "list s"               | ""
  batch         | "batch s --bytes 1000" | ""
}

// Only a batch shows the times in the log of acknowledgments, which decide its order.
pub const state_commands: List<Text> = ["list s", "losses s", "batch s --bytes 1000"]

test "the wrong folder and a damaged file are reported" with scenarios {
  with_nine_readings(() => {
    expect run_command("list elsewhere") == refused("there's no spool in that folder")
    expect run_command("init s --capacity 5") == refused("that folder isn't empty")
    expect run_command("init t --capacity 0").exit_code == 2

    write_file("s/00000002.seg", "x".repeat(40))
    expect run_command("list s")
      == CommandResult { exit_code: 3, stderr: "spool: the spool's file 00000002.seg is damaged\n" }
  })
}

test "a spool that has lost its manifest doesn't blame the input" with scenarios {
  with_nine_readings(() => {
    remove_file("s/manifest")
    expect run_command("add s", "100 abc\n")
      == CommandResult { exit_code: 3, stderr: "spool: s/manifest: no such file or folder\n" }

    write_file("other/notes", "")
    expect run_command(each("add other", "add other/notes"), "100 abc\n")
      == refused("there's no spool in that folder")
  })
}

test "a full spool drops its oldest ordinary readings, and records them" with scenarios {
  with_nine_readings(capacity: 100, () => {
    expect output_of("add s", "100! abc\n") == "added 10\n" and output_of("losses s") == ""
    expect output_of("add s", "110 abc\n120 abc\n") == "added 11-12\nlost 1-2\n"
    expect output_of("losses s") == "1-2 from 10 to 20\n"
    expect output_of("list s").lines().size == 10 and size_of_file("00000001.seg") is none

    // An acknowledgment that comes too late leaves the record as it is.
    expect output_of("ack s", receipts.line("2-3")) == "acknowledged 3\n"
    expect output_of("losses s") == "1-2 from 10 to 20\n"
  })
}

test "the room that acknowledged readings take is used before anything is lost" with scenarios {
  with_nine_readings(capacity: 90, () => {
    _ = output_of("ack s", receipts.line("2,6"))
    expect output_of("add s", "100 abc\n110 abc\n") == "added 10-11\n"
    expect output_of("list s").lines().size == 9
  })
}

test "an input can be larger than the spool, but a reading can't" with scenarios {
  with_tool(() => {
    _ = output_of("init s --capacity 20")
    expect output_of("add s", "1! abc\n2 abc\n3 abc\n4 abc\n") == "added 1-4\nlost 2-3\n"
    expect run_command("add s", "5 fourteen bytes\n")
      == refused("line 1: the reading is larger than the spool's whole capacity")
    expect output_of("list s") == "1 1! abc\n4 4 abc\n"
  })
}

test "a spool that thins spreads its losses, which are like any others" with scenarios {
  with_nine_readings(capacity: 90, options: "--when-full thin", () => {
    expect output_of("status s").ends_with(" segments\nwhen full thin\n")
    expect output_of("add s", "91 abc\n92 abc\n100 abc\n110 abc\n")
      == "added 10-13\nlost 1-2,10-11\n"
    expect output_of("add s", "120 abc\n130 ab\n") == "added 14-15\nlost 4,6\n"
    expect output_of("ack s", receipts.line("4,10")) == ""
    expect output_of("losses s")
      == "1-2 from 10 to 20\n4 from 40 to 40\n6 from 60 to 60\n10-11 from 91 to 92\n"
    expect output_of("status s").ends_with("when full thin\nwidest hole from 10 to 30\n")
    expect next_ids() == "15 7 3 12 5 8 13 9 14"
  })
}

test "init and set take just the two choices for a full spool" with scenarios {
  with_tool(() => {
    wrong = each("", "newest", "Thin", "th", "1")
    expect run_command("init s --capacity 9 --when-full {wrong}").exit_code == 2
    expect run_command("set s --when-full thin") == refused("there's no spool in that folder")
    _ = output_of("init s --capacity 9 --when-full oldest")
    expect run_command(each("set s", "set s --when-full {wrong}")).exit_code == 2
    expect output_of("status s").ends_with(" segments\nwhen full oldest\n")
  })
}

test "the status accounts for every reading" with scenarios {
  with_nine_readings(capacity: 90, () => {
    _ = output_of("add s", "100 abc\n")
    _ = output_of("ack s", receipts.line("5,8"))
    expect output_of("status s") == """
      added 10
      acknowledged 2
      lost 1
      held 7 in 70 bytes
      used 90 of 90 bytes in 3 segments
      when full oldest
      widest hole from 10 to 20

      """
  })
}

test "a segment with the wrong readings in it is noticed" with scenarios {
  with_nine_readings(() => {
    write_file("s/00000002.seg", read_file_bytes("s/00000001.seg") else panic("it was written"))
    expect run_command(each("status s", "batch s --bytes 99", "ack s")) == CommandResult {
      exit_code: 3,
      stderr: "spool: the spool's files don't account for every reading\n",
    }
  })
}

test "a buoy survives a clock glitch, a garbled receipt and two bad segments" with scenarios {
  with_tool(() => {
    _ = output_of("init s --capacity 1000 --segment-size 1")
    lines = numbered_lines(9, "calm", first: 110)
    expect output_of("add s --max-step 10", lines) == "added 1-9\n"
    glitch = run_command("add s --max-step 10", "200 calm\n211 glitch\n")
    expect glitch.exit_code == 1 and glitch.stdout == "" and glitch.stderr.contains("line 2")
    expect run_command("ack s", "3,5-9*8db5373a\n") == refused("a receipt doesn't match its check")
    expect output_of("ack s", "3,5,9*8db5373a\n") == "acknowledged 3,5,9\n"

    write_file("s/00000006.seg", "xxxxxxxxxxxx")
    write_file("s/00000007.seg", "")
    expect output_of("repair s") == "damaged 6-7\n" and output_of("losses s") == "6-7 damaged\n"
    expect output_of("ack s --unchecked", "1-9\n") == "acknowledged 1-2,4,8\n"
  })
}

test "a buoy thins around an acknowledged and a damaged reading, and is then set back"
    with scenarios {
  with_tool(() => {
    expect output_of("init t --capacity 72 --segment-size 1 --when-full thin") == ""
    expect output_of("add t", "200 calm\n220 calm\n230 calm\n240 calm\n250 calm\n260 calm\n")
      == "added 1-6\n"
    expect output_of("ack t", "3*71cee914\n") == "acknowledged 3\n"
    write_file("t/00000004.seg", "")
    expect output_of("repair t") == "damaged 4\n"
    expect output_of("add t", "270 calm\n300 calm\n310! gale\n320 calm\n330 calm\n340 calm\n")
      == "added 7-12\nlost 1-2,6,10\n"
    expect output_of("set t --when-full oldest") == ""
    expect output_of("add t", "350 calm\n") == "added 13\nlost 5\n"
    expect output_of("status t") == """
      added 13
      acknowledged 1
      lost 6
      held 6 in 72 bytes
      used 72 of 72 bytes in 6 segments
      when full oldest
      widest hole from 230 to 270

      """
  })
}

test "set doesn't need the segments" with scenarios {
  with_nine_readings(() => {
    remove_file("s/00000003.seg")
    expect output_of("set s --when-full thin") == "" and output_of("repair s") == "damaged 9\n"
    expect output_of("status s").ends_with("when full thin\nwidest hole from 80 to 90\n")
  })
}

test "after a repair, every command works again" with scenarios {
  with_nine_readings(capacity: 90, () => {
    flip_bit("00000001.seg", 0)
    damage("00000002.seg", :cut(35))
    remove_file("s/00000003.seg")
    for command in ["batch s --bytes 99", "ack s", "list s", "status s"] {
      expect run_command(command).exit_code == 3
    }

    expect run_command("add s", "100 abc\n").exit_code == 3
    expect output_of("repair s") == "damaged 1,8-9\n" and output_of("repair s") == ""
    expect output_of("status s") == """
      added 9
      acknowledged 0
      lost 3
      held 6 in 60 bytes
      used 60 of 90 bytes in 2 segments
      when full oldest
      widest hole from 70 to 90

      """

    // If 9 counted as seen, 7 wouldn't go first.
    expect output_of("ack s", receipts.line("1,8-9")) == ""
    expect contact(20) == "7 70 abc\n4 40 abc\n"
    expect output_of("add s", "91 abc\n92 abc\n93 abc\n94 abc\n") == "added 10-13\nlost 2\n"
    expect output_of("losses s") == "1 damaged\n2 from 20 to 20\n8-9 damaged\n"
  })
}

test "a later repair prints just the new damage, and its ranges join the old" with scenarios {
  with_nine_readings(() => {
    remove_file("s/00000003.seg")
    expect output_of("repair s") == "damaged 9\n"
    flip_bit("00000002.seg", 39)
    expect output_of("repair s") == "damaged 8\n" and output_of("losses s") == "8-9 damaged\n"
  })
}

test "damage to a reading that has left costs nothing" with scenarios {
  with_busy_spool(() => {
    before = output_of("list s")
    flip_bit("00000001.seg", 5)
    expect output_of("repair s") == "" and output_of("losses s") == ""
    expect output_of("list s") == before
  })
}

test "a segment that was overwritten by another is repaired" with scenarios {
  (from, to, destroyed) = each((1, 2, "5-8"), (2, 1, "1-4"), (1, 3, "9"), (3, 1, "1-4"))
  with_nine_readings(() => {
    write_file("s/0000000{to}.seg", all_files()["s/0000000{from}.seg"])
    expect output_of("repair s") == "damaged {destroyed}\n"
    _ = output_of("status s")
  })
}

test "a false record isn't kept because two others with its id were given up" with scenarios {
  with_tool(() => {
    for name in ["calm", "gale", "fake"] {
      _ = output_of("init {name} --capacity 1000 --segment-size 33")
      _ = output_of("add {name}", numbered_lines(9, name))
    }

    write_file("calm/00000002.seg", all_files()["gale/00000001.seg"])
    write_file("calm/00000003.seg", all_files()["fake/00000001.seg"][1..32])
    expect output_of("repair calm") == "damaged 1-9\n" and output_of("list calm") == ""
  })
}

test "repair leaves a sound spool as it is, even what was never committed" with scenarios {
  with_busy_spool(() => {
    _ = output_of("init empty --capacity 1")
    write_file("s/00000009.seg", "abandoned")
    before = all_files()
    expect output_of(each("repair s", "repair empty")) == "" and all_files() == before
    expect run_command("repair elsewhere") == refused("there's no spool in that folder")
  })
}

test "whichever file is missing, the spool is damaged and the file is named" with scenarios {
  with_busy_spool(() => {
    _ = output_of("add s", Run.add_when_full.input)
    written = saved_manifest().files().filter(extent => extent.size > 0)
    name = each(written.map(extent => extent.file_name()) + ["manifest"])
    remove_file("s/{name}")
    expect run_command(each("status s", "batch s --bytes 99", "ack s"))
      == CommandResult { exit_code: 3, stderr: "spool: s/{name}: no such file or folder\n" }
  })
}

test "two commands at once act as if one ran after the other" with scenarios {
  set_time_limit(120s)
  (first, second) = (each(Run.all), each(Run.all))
  with_busy_spool(
    () => check_concurrent(
      first.arguments,
      second.arguments,
      reads: state_commands,
      first_input: first.input,
      second_input: second.input,
    )
  )
}

test "whatever fails, a change is made completely or not at all" with scenarios {
  set_time_limit(120s)
  change = each(Run.add_with_room, Run.add_when_full, Run.ack_one, Run.ack_most, Run.ack_edges)
  with_busy_spool(() => check_all_or_nothing(change.arguments, change.input, reads: state_commands))
}

test "whatever fails, a spool is thinned completely or not at all" with scenarios {
  set_time_limit(120s)
  with_nine_readings(capacity: 100, options: "--when-full thin", () => {
    _ = output_of("ack s", receipts.line("1,7"))
    check_all_or_nothing("add s", Run.add_when_full.input, reads: state_commands)
  })
}

test "whatever fails, set happens completely or not at all" with scenarios {
  with_busy_spool(
    () => check_all_or_nothing("set s --when-full thin", reads: state_commands + ["status s"])
  )
}

test "set and another command at once act as if one ran after the other" with scenarios {
  set_time_limit(120s)
  (set, other) = ("set s --when-full thin", each(Run.add_when_full, Run.ack_most))
  reads = state_commands + ["status s"]
  with_busy_spool(() => if each(true, false) {
    check_concurrent(set, other.arguments, reads: reads, second_input: other.input)
  } else {
    check_concurrent(other.arguments, set, reads: reads, first_input: other.input)
  })
}

// The bytes in the spool's folder, other than the manifest and those that it counts.
fn leftover_size() -> Int {
  manifest = saved_manifest()
  total = all_files("s/").values().sum(contents => Int(contents.size))
  total - manifest.encode().size - manifest.files().sum(extent => Int(extent.size))
}

test "whatever fails, the next writer gets all of the room back" with scenarios {
  set_time_limit(120s)
  change = each(Run.add_with_room, Run.add_when_full, Run.ack_one, Run.ack_most, Run.ack_edges)
  with_busy_spool(() => {
    // Freeing room isn't durable, so the power may fail before the next writer, but not after it.
    _ = simulate(except: [:power_loss], () => run_command(change.arguments, change.input))
    if each(false, true) { power_loss() }
    _ = output_of("ack s")
    expect leftover_size() == 0
  })
}

test "whatever fails, two rounds that both copy readings lose none" with scenarios {
  set_time_limit(120s)
  with_four_segments(() => check_all_or_nothing("ack s", scattered_receipt, reads: state_commands))
}

// A failed sync loses whole blocks of 4,096 bytes, and these readings cross them.
test "whatever fails, a round that fills several large segments loses nothing" with scenarios {
  set_time_limit(120s)
  with_tool(() => {
    _ = output_of("init s --capacity 100000 --segment-size 6500")
    _ = output_of("add s", numbered_lines(22, "x".repeat(2100), first: 0, step: 1))
    receipt = receipts.line("1-2,4-5,7-8,10-11,13-14,16-17,19-20")
    check_all_or_nothing("ack s", receipt, reads: ["list s"])
  })
}

// This receipt moves an edge of each logged range, and has the log rewritten. If either edge kept
// its old time, readings 3 to 5 would go in another order.
test "after an interrupted ack, the next batch fills the old gaps or the new ones" with scenarios {
  (before, after) = ("9 4 2 5 3 6 8", "9 4 3 5")
  with_busy_spool(() => {
    expect next_ids() == before
    outcome = simulate(() => run_command("ack s", Run.ack_edges.input))
    power_loss()
    ids = next_ids()
    expect ids == after or (ids == before and outcome.exit_code != 0)

    _ = output_of("ack s", Run.ack_edges.input)
    expect next_ids() == after and size_of_file("00000000.ack") is none
  })
}

test "whatever fails, init makes a whole spool or none" with scenarios {
  with_tool(() => check_all_or_nothing("init s --capacity 100", reads: ["status s"]))
}

test "an id that has been sent never goes to another reading" with scenarios {
  with_nine_readings(() => {
    _ = simulate(() => run_command("add s", "100 first\n"))
    _ = contact(1000)
    receipt = output_of("receipt batch")
    power_loss()

    _ = output_of("add s", "110 second\n")
    _ = output_of("ack s", receipt)
    expect output_of("list s").ends_with(" 110 second\n")
  })
}

// It has all three logs. Readings 6, 9 and 11 are destroyed, and the rest take two rounds to move.
fn with_damaged_spool(scene: fn()) {
  with_nine_readings(capacity: 130, () => {
    _ = output_of("add s", "91 abc\n92 abc\n93 abc\n94 abc\n95 abc\n")
    _ = output_of("ack s", receipts.line("3"))
    remove_file("s/00000004.seg")
    _ = output_of("repair s")
    expect output_of("losses s") == losses_before_repair
    flip_bit("00000002.seg", 10)
    flip_bit("00000003.seg", 5)
    flip_bit("00000003.seg", 29)
    scene()
  })
}

const losses_before_repair = "1 from 10 to 10\n2 damaged\n13-14 damaged\n"

const losses_after_repair =
  "1 from 10 to 10\n2 damaged\n6 damaged\n9 damaged\n11 damaged\n13-14 damaged\n"

const held_after_repair = "4 40 abc\n5 50 abc\n7 70 abc\n8 80 abc\n10 91 abc\n12 93 abc\n"

fn expect_repair_to_stop_at(name: Str) {
  before = all_files()
  outcome = run_command("repair s")
  expect outcome.exit_code == 3 and outcome.stdout == "" and outcome.stderr.contains(name)
  expect all_files() == before
}

const sample_harms: List<Harm> = [:flip(2, 1), :cut(0), :remove]

test "a damaged manifest stops a repair, which changes nothing" with scenarios {
  with_damaged_spool(() => {
    damage("manifest", each(sample_harms))
    expect_repair_to_stop_at("manifest")
  })
}

test "whatever fails, the next repair gets past three damaged logs" with scenarios {
  set_time_limit(120s)
  harm = each(sample_harms)
  with_nine_readings(capacity: 130, () => {
    _ = output_of("add s", "91 abc\n92 abc\n93 abc\n94 abc\n95 abc\n")
    _ = output_of("add s", "96 abc\n")
    _ = output_of("ack s", receipts.line("5,7"))
    flip_bit("00000003.seg", 0)
    flip_bit("00000003.seg", 20)
    expect output_of("repair s") == "damaged 9,11\n"

    // Each log has two entries, and a flip destroys just the first.
    for name in ["00000000.ack", "00000000.loss", "00000000.dmg"] { damage(name, harm) }
    flip_bit("00000002.seg", 10)
    outcome = simulate(() => run_command("repair s"))
    if each(false, true) { power_loss() }
    if outcome.exit_code != 0 { _ = output_of("repair s") }

    (held, first_losses) = if harm is :flip(_, _) {
      ("3 4 5 8 10 12 13 14 15", "1 damaged\n2 from 20 to 20\n")
    } else {
      ("3 4 5 7 8 10 12 13 14 15", "1-2 damaged\n")
    }

    expect ids_in(output_of("list s")) == held
    expect output_of("losses s") == "{first_losses}6 damaged\n9 damaged\n11 damaged\n"
  })
}

test "one bad bit in a log doesn't silence the buoy" with scenarios {
  with_tool(() => {
    _ = output_of("init s --capacity 1000")
    _ = output_of("add s", numbered_lines(10))
    all_ten = output_of("list s")
    _ = output_of("ack s", receipts.line("1-3"))
    flip_bit("00000000.ack", 2)
    expect output_of("repair s") == "" and output_of("list s") == all_ten
    expect contact(20) == "10 100 abc\n5 50 abc\n"
  })
}

test "an unreadable segment or log stops a repair, which changes nothing" with scenarios {
  name = each("00000003.seg", "00000000.ack", "00000000.loss", "00000000.dmg")
  with_damaged_spool(() => {
    if each(true, false) {
      main_host().edit_disk(disk => { disk.denied = ["s/{name}"] })
    } else {
      on_disk(() => io.remove("s/{name}"))
      if each(true, false) {
        link("s/{name}", "unmounted")
      } else {
        write_file("s/{name}/inner", "")
      }
    }

    expect_repair_to_stop_at(name)
  })
}

test "whatever fails, a repair keeps just the intact readings" with scenarios {
  set_time_limit(120s)
  with_damaged_spool(() => {
    outcome = simulate(() => run_command("repair s"))
    if each(false, true) { power_loss() }
    (listed, losses) = (run_command("list s"), output_of("losses s"))
    if outcome.exit_code == 0 or listed.exit_code == 0 {
      expect listed.stdout == held_after_repair and losses == losses_after_repair
    } else {
      expect listed.exit_code == 3 and listed.stdout == ""
    }

    is_logged = losses == losses_after_repair
    expect is_logged or losses == losses_before_repair
    expect output_of("repair s") == if is_logged { "" } else { "damaged 6,9,11\n" }
    power_loss()
    expect output_of("list s") == held_after_repair and output_of("losses s") == losses_after_repair
  })
}

test "a repair and another command at once act as if one ran after the other" with scenarios {
  set_time_limit(120s)
  (other, input) = each(
    ("repair s", ""),
    ("add s", "100 abc\n"),
    ("ack s", "3,5,9*8db5373a\n"),
    ("batch s --bytes 1000", ""),
  )

  with_damaged_spool(() => if each(true, false) {
    check_concurrent("repair s", other, reads: state_commands, second_input: input)
  } else {
    check_concurrent(other, "repair s", reads: state_commands, first_input: input)
  })
}

test "an ack that's held up while its spool is replaced leaves the new one alone" with scenarios {
  with_nine_readings(() => {
    ack = start_command("ack s")
    expect ack.wait_for_exit(1s) is none
    on_disk(() => io.rename("s", "old"))
    _ = output_of("init s --capacity 5000")
    expect output_of("add s", "20 x\n30 y\n40 z\n") == "added 1-3\n"
    ack.type_text(receipts.line("1-3"))
    ack.close_input()
    expect ack.wait_for_exit(1s) == 0 and ack.stdout() == "acknowledged 1-3\n"
    expect output_of("list s") == "1 20 x\n2 30 y\n3 40 z\n"
    expect output_of("list old").starts_with("4 40 abc\n")
  })
}

// The ways to clear the name s for a new spool. For `relink`, s is a link to the spool's folder.
table Clearing | new_folder: Str {
  move         | "s/"
  remove       | "s/"
  empty        | "s/"
  relink       | "new/"
}

fn with_spool_to_replace(how: Clearing, scene: fn()) {
  with_busy_spool(() => {
    if how is :relink {
      on_disk(() => io.rename("s", "old"))
      link("s", "old")
    }

    scene()
  })
}

fn clear_the_name(how: Clearing) {
  match how {
    :move => io.rename("s", "old")
    :remove => io.remove_tree("s")
    :empty => for name in io.list_names("s") { io.remove("s/{name}") }
    :relink => {
      io.make_folders("new")
      io.remove("s")
      file_details.make_symlink("new", "s")
    }
  }
}

// Returns the new spool's files. If a command is still writing in a folder that's emptied, init
// waits for it, and then makes no spool.
fn replace_spool(how: Clearing) -> Map<Text, List<u8>>? {
  on_disk(() => clear_the_name(how))
  made = run_command("init s --capacity 100 --segment-size 40")
  if how is :empty and made == refused("that folder isn't empty") { return none }
  expect made == CommandResult {}
  expect output_of("add s", numbered_lines(9, "new")) == "added 1-9\n"
  files = all_files(how.new_folder)
  expect files.has("{how.new_folder}manifest")
  files
}

fn expect_new_spool_to_have(files: Map<Text, List<u8>>?, how: Clearing) {
  expect all_files(how.new_folder) == files
  expect output_of("list s").ends_with("9 90 new\n")
}

test "whenever its spool is replaced, and however, no command changes the new one" with scenarios {
  set_time_limit(120s)
  (arguments, input) = each(
    ("add s", Run.add_when_full.input),
    ("ack s", Run.ack_most.input),
    ("set s --when-full thin", ""),
    ("repair s", ""),
  )

  // A command's first operation opens the folder. If that's reused, it needs the manifest too.
  how = each(Clearing.all)
  begun_by = if how is :empty { 5 } else { 2 }
  operation = each(begun_by..=200)
  with_spool_to_replace(how, () => {
    if arguments == "repair s" { on_disk(() => io.save("s/00000003.seg", "x")) }
    (outcome, replaced) = sim.pause_at_file_operation(
      operation,
      5s,
      () => run_command(arguments, input),
      _ => replace_spool(how),
    )

    if operation == 200 { expect replaced is none }  // So no later operation is left out.
    expect outcome.exit_code is 0 | 3
    if replaced is some(some(files)) { expect_new_spool_to_have(files, how) }
  })
}

test "a command that's waiting for its input keeps to its own spool, or else fails" with scenarios {
  (change, how) = (each(Run.add_with_room, Run.ack_most), each(Clearing.all))
  with_spool_to_replace(how, () => {
    command = start_command(change.arguments)
    expect command.wait_for_exit(1s) is none
    files = replace_spool(how)
    command.type_text(change.input)
    command.close_input()
    expect command.wait_for_exit(1s) == if how is :move | :relink { 0 } else { 3 }
    expect_new_spool_to_have(files, how)
  })
}

test "receipts that are saved in the spool's folder stay there" with scenarios {
  with_saved_receipts(() => {
    expect read_file_bytes("r/20270106.ack") == "1-3,5*bc207b1d\n".bytes
    expect read_file_bytes("r/20270107.ack") == "9*1a2cc12c\n".bytes
  })
}

test "a buoy carries on after its log of acknowledgments is destroyed" with scenarios {
  with_saved_receipts(() => {
    write_file("r/00000000.ack", "x".repeat(33))
    expect output_of("repair r") == "damaged 1-3\n"
    expect output_of("list r") == [4, 5, 6, 7, 8, 9].map(id => "{id} 2{id}0 calm\n").join("")
    expect output_of("ack r r/20270106.ack") == "acknowledged 5\n"
    expect run_command("batch r --bytes 49 --text")
      == CommandResult { stdout: "BxKiAmNhbG1NuVMYBwjwAWNhbG3KnJRHBw6OAmNhbG2MQsI4\n" }
  })
}

// A name like the spool's own, whose number is too high for a small spool or has too many zeros.
data Lookalike { number: u64, zeros: u8, kind: manifests.FileKind }

fn Lookalike.name(self) -> Text {
  width = @zeros % 3 + if @number < 20 { 9 } else { 8 }
  "{"{@number}".pad_start(width, '0')}.{@kind.extension}"
}

test "every command leaves the user's files alone, and answers as if they weren't there" (
  lookalikes: List<Lookalike>,
) with scenarios {
  set_time_limit(120s)
  history: List<(Text, Text)> = [("list s", ""), ("init s --capacity 100 --segment-size 40", "")]
    + [("add s", numbered_lines(9))]
    + Run.all.map(run => (copy run.arguments, copy run.input))
    + [("set s --when-full thin", ""), ("repair s", ""), ("losses s", ""), ("status s", "")]

  with_tool(() => {
    (cluttered, tidy) = (main_host(), scenarios.host("tidy"))
    var saved = Set<Text>()
    for (arguments, input) in history {
      // With no manifest, eight digits that begin with 0 are taken for what's left of a spool.
      for name in lookalikes.map(file => file.name()) {
        is_safe = size_of_file("manifest") is not none or name[0] != '0' or name[8] != '.'
        if is_safe and not saved.has(name) {
          cluttered.write_file("s/{name}", "mine")
          saved.add(name)
        }
      }

      if arguments == "repair s" {
        segment = "s/{saved_manifest().segments[0].file_name()}"
        for host in [cluttered, tidy] { host.write_file(segment, "") }
      }

      expect cluttered.run_command(arguments, input) == tidy.run_command(arguments, input)
      for name in saved { expect cluttered.read_file("s/{name}") == "mine" }
    }
  })
}

test "whatever fails as leftover files are made or freed, the next writer frees them"
    with scenarios {
  set_time_limit(120s)
  lines = numbered_lines(20, first: 100, step: 1)
  with_nine_readings(() => {
    if each(true, false) {
      _ = simulate(() => run_command("add s", lines))
    } else {
      committed = all_files()["s/manifest"]
      _ = output_of("add s", lines)
      on_disk(() => io.save("s/manifest", committed))
      _ = simulate(() => run_command("ack s"))
    }

    _ = output_of("ack s")
    listed = saved_manifest().segments.map(extent => "s/{extent.file_name()}")
    expect all_files("s/").keys().sorted() == listed + ["s/manifest"]
  })
}

test "a buoy carries on past a large reading, a cut batch and an emptied log of losses"
    with scenarios {
  with_tool(() => {
    expect output_of("init u --capacity 100") == ""
    lines = "10! wave=43\n20 wave=27\n30 wave=68\n40 wave=46\n"
      + "50 spectrum=3,9,27,41,38,22,11,40\n60 wave=55\n70 wave=22\n"
    expect output_of("add u", lines) == "added 1-7\nlost 2-3\n"
    expect output_of("losses u") == "2-3 from 20 to 30\n"

    (first_two, third) = ("\t\x0eFwave=22rK(#\t\x03\nwave=43*2(S", "\t\x08(wave=46_G}X")
    expect run_command("batch u --bytes 45") == CommandResult {
      stdout: "{first_two}{third}",
      stderr: "spool: left out 1 reading too large for this contact\n",
    }

    // A batch has no end mark, so one that's cut between two records passes for whole.
    expect output_of("decode", first_two) == "7 70 wave=22\n1 10! wave=43\n"
    expect run_command("ack u", "1,7-8*5331a11b\n") == refused("reading 8 was never added")

    write_file("u/00000000.loss", "")
    expect output_of("repair u") == "damaged 2-3\n"
    expect output_of("status u") == """
      added 7
      acknowledged 0
      lost 2
      held 5 in 93 bytes
      used 93 of 100 bytes in 1 segment
      when full oldest
      widest hole from 10 to 40

      """
  })
}
