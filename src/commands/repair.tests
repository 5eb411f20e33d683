// Noticing damage, and repairing it.
import io
import server/scenarios {
  CommandResult, check_concurrent, main_host, power_loss, read_file_bytes, remove_file, run_command,
  write_file,
}
import ../fixtures { Harm, numbered_lines }
import ../main {
  Run, all_files, contact, damage, flip_bit, ids_in, link, on_disk, output_of, refused,
  saved_manifest, state_commands, with_busy_spool, with_nine_readings, with_saved_receipts,
  with_tool,
}
import ../receipts

// It has all three logs. Readings 6, 9 and 11 are destroyed, and the rest take two rounds to move.
fn with_damaged_spool(scene: fn()) {
  with_nine_readings(capacity: 130, () => {
    _ = output_of("add s", "91 abc\n92 abc\n93 abc\n94 abc\n95 abc\n")
    _ = output_of("ack s", receipts.line("3"))
    remove_file("s/00000004.seg")
    _ = output_of("repair s")
    expect output_of("losses s") == losses_before_repair
    flip_bit("00000002.seg", 10)
    flip_bit("00000003.seg", 5)
    flip_bit("00000003.seg", 29)
    scene()
  })
}

const losses_before_repair = "1 from 10 to 10\n2 damaged\n13-14 damaged\n"

const losses_after_repair =
  "1 from 10 to 10\n2 damaged\n6 damaged\n9 damaged\n11 damaged\n13-14 damaged\n"

const held_after_repair = "4 40 abc\n5 50 abc\n7 70 abc\n8 80 abc\n10 91 abc\n12 93 abc\n"

fn expect_repair_to_stop_at(name: Str) {
  before = all_files()
  outcome = run_command("repair s")
  expect outcome.exit_code == 3 and outcome.stdout == "" and outcome.stderr.contains(name)
  expect all_files() == before
}

const sample_harms: List<Harm> = [:flip(2, 1), :cut(0), :remove]

test "the wrong folder and a damaged file are reported" with scenarios {
  with_nine_readings(() => {
    expect run_command("list elsewhere") == refused("there's no spool in that folder")
    expect run_command("init s --capacity 5") == refused("that folder isn't empty")
    expect run_command("init t --capacity 0").exit_code == 2

    write_file("s/00000002.seg", "x".repeat(40))
    expect run_command("list s")
      == CommandResult { exit_code: 3, stderr: "spool: the spool's file 00000002.seg is damaged\n" }
  })
}

test "a spool that has lost its manifest doesn't blame the input" with scenarios {
  with_nine_readings(() => {
    remove_file("s/manifest")
    expect run_command("add s", "100 abc\n")
      == CommandResult { exit_code: 3, stderr: "spool: s/manifest: no such file or folder\n" }

    write_file("other/notes", "")
    expect run_command(each("add other", "add other/notes"), "100 abc\n")
      == refused("there's no spool in that folder")
  })
}

test "a segment with the wrong readings in it is noticed" with scenarios {
  with_nine_readings(() => {
    write_file("s/00000002.seg", read_file_bytes("s/00000001.seg") else panic("it was written"))
    expect run_command(each("status s", "batch s --bytes 99", "ack s")) == CommandResult {
      exit_code: 3,
      stderr: "spool: the spool's files don't account for every reading\n",
    }
  })
}

test "whichever file is missing, the spool is damaged and the file is named" with scenarios {
  with_busy_spool(() => {
    _ = output_of("add s", Run.add_when_full.input)
    written = saved_manifest().files().filter(extent => extent.size > 0)
    name = each(written.map(extent => extent.file_name()) + ["manifest"])
    remove_file("s/{name}")
    expect run_command(each("status s", "batch s --bytes 99", "ack s"))
      == CommandResult { exit_code: 3, stderr: "spool: s/{name}: no such file or folder\n" }
  })
}

test "after a repair, every command works again" with scenarios {
  with_nine_readings(capacity: 90, () => {
    flip_bit("00000001.seg", 0)
    damage("00000002.seg", :cut(35))
    remove_file("s/00000003.seg")
    for command in ["batch s --bytes 99", "ack s", "list s", "status s"] {
      expect run_command(command).exit_code == 3
    }

    expect run_command("add s", "100 abc\n").exit_code == 3
    expect output_of("repair s") == "damaged 1,8-9\n" and output_of("repair s") == ""
    expect output_of("status s") == """
      added 9
      acknowledged 0
      lost 3
      held 6 in 60 bytes
      used 60 of 90 bytes in 2 segments
      when full oldest
      widest hole from 70 to 90

      """

    // If 9 counted as seen, 7 wouldn't go first.
    expect output_of("ack s", receipts.line("1,8-9")) == ""
    expect contact(20) == "7 70 abc\n4 40 abc\n"
    expect output_of("add s", "91 abc\n92 abc\n93 abc\n94 abc\n") == "added 10-13\nlost 2\n"
    expect output_of("losses s") == "1 damaged\n2 from 20 to 20\n8-9 damaged\n"
  })
}

test "a later repair prints just the new damage, and its ranges join the old" with scenarios {
  with_nine_readings(() => {
    remove_file("s/00000003.seg")
    expect output_of("repair s") == "damaged 9\n"
    flip_bit("00000002.seg", 39)
    expect output_of("repair s") == "damaged 8\n" and output_of("losses s") == "8-9 damaged\n"
  })
}

test "damage to a reading that has left costs nothing" with scenarios {
  with_busy_spool(() => {
    before = output_of("list s")
    flip_bit("00000001.seg", 5)
    expect output_of("repair s") == "" and output_of("losses s") == ""
    expect output_of("list s") == before
  })
}

test "a segment that was overwritten by another is repaired" with scenarios {
  (from, to, destroyed) = each((1, 2, "5-8"), (2, 1, "1-4"), (1, 3, "9"), (3, 1, "1-4"))
  with_nine_readings(() => {
    write_file("s/0000000{to}.seg", all_files()["s/0000000{from}.seg"])
    expect output_of("repair s") == "damaged {destroyed}\n"
    _ = output_of("status s")
  })
}

test "a false record isn't kept because two others with its id were given up" with scenarios {
  with_tool(() => {
    for name in ["calm", "gale", "fake"] {
      _ = output_of("init {name} --capacity 1000 --segment-size 33")
      _ = output_of("add {name}", numbered_lines(9, name))
    }

    write_file("calm/00000002.seg", all_files()["gale/00000001.seg"])
    write_file("calm/00000003.seg", all_files()["fake/00000001.seg"][1..32])
    expect output_of("repair calm") == "damaged 1-9\n" and output_of("list calm") == ""
  })
}

test "repair leaves a sound spool as it is, even what was never committed" with scenarios {
  with_busy_spool(() => {
    _ = output_of("init empty --capacity 1")
    write_file("s/00000009.seg", "abandoned")
    before = all_files()
    expect output_of(each("repair s", "repair empty")) == "" and all_files() == before
    expect run_command("repair elsewhere") == refused("there's no spool in that folder")
  })
}

test "a buoy survives a clock glitch, a garbled receipt and two bad segments" with scenarios {
  with_tool(() => {
    _ = output_of("init s --capacity 1000 --segment-size 1")
    lines = numbered_lines(9, "calm", first: 110)
    expect output_of("add s --max-step 10", lines) == "added 1-9\n"
    glitch = run_command("add s --max-step 10", "200 calm\n211 glitch\n")
    expect glitch.exit_code == 1 and glitch.stdout == "" and glitch.stderr.contains("line 2")
    expect run_command("ack s", "3,5-9*8db5373a\n") == refused("a receipt doesn't match its check")
    expect output_of("ack s", "3,5,9*8db5373a\n") == "acknowledged 3,5,9\n"

    write_file("s/00000006.seg", "xxxxxxxxxxxx")
    write_file("s/00000007.seg", "")
    expect output_of("repair s") == "damaged 6-7\n" and output_of("losses s") == "6-7 damaged\n"
    expect output_of("ack s --unchecked", "1-9\n") == "acknowledged 1-2,4,8\n"
  })
}

test "one bad bit in a log doesn't silence the buoy" with scenarios {
  with_tool(() => {
    _ = output_of("init s --capacity 1000")
    _ = output_of("add s", numbered_lines(10))
    all_ten = output_of("list s")
    _ = output_of("ack s", receipts.line("1-3"))
    flip_bit("00000000.ack", 2)
    expect output_of("repair s") == "" and output_of("list s") == all_ten
    expect contact(20) == "10 100 abc\n5 50 abc\n"
  })
}

test "a buoy carries on after its log of acknowledgments is destroyed" with scenarios {
  with_saved_receipts(() => {
    write_file("r/00000000.ack", "x".repeat(33))
    expect output_of("repair r") == "damaged 1-3\n"
    expect output_of("list r") == [4, 5, 6, 7, 8, 9].map(id => "{id} 2{id}0 calm\n").join("")
    expect output_of("ack r r/20270106.ack") == "acknowledged 5\n"
    expect run_command("batch r --bytes 49 --text")
      == CommandResult { stdout: "BxKiAmNhbG1NuVMYBwjwAWNhbG3KnJRHBw6OAmNhbG2MQsI4\n" }
  })
}

test "a buoy carries on past a large reading, a cut batch and an emptied log of losses"
    with scenarios {
  with_tool(() => {
    expect output_of("init u --capacity 100") == ""
    lines = "10! wave=43\n20 wave=27\n30 wave=68\n40 wave=46\n"
      + "50 spectrum=3,9,27,41,38,22,11,40\n60 wave=55\n70 wave=22\n"
    expect output_of("add u", lines) == "added 1-7\nlost 2-3\n"
    expect output_of("losses u") == "2-3 from 20 to 30\n"

    (first_two, third) = ("\t\x0eFwave=22rK(#\t\x03\nwave=43*2(S", "\t\x08(wave=46_G}X")
    expect run_command("batch u --bytes 45") == CommandResult {
      stdout: "{first_two}{third}",
      stderr: "spool: left out 1 reading too large for this contact\n",
    }

    // A batch has no end mark, so one that's cut between two records passes for whole.
    expect output_of("decode", first_two) == "7 70 wave=22\n1 10! wave=43\n"
    expect run_command("ack u", "1,7-8*5331a11b\n") == refused("reading 8 was never added")

    write_file("u/00000000.loss", "")
    expect output_of("repair u") == "damaged 2-3\n"
    expect output_of("status u") == """
      added 7
      acknowledged 0
      lost 2
      held 5 in 93 bytes
      used 93 of 100 bytes in 1 segment
      when full oldest
      widest hole from 10 to 40

      """
  })
}

test "a damaged manifest stops a repair, which changes nothing" with scenarios {
  with_damaged_spool(() => {
    damage("manifest", each(sample_harms))
    expect_repair_to_stop_at("manifest")
  })
}

test "an unreadable segment or log stops a repair, which changes nothing" with scenarios {
  name = each("00000003.seg", "00000000.ack", "00000000.loss", "00000000.dmg")
  with_damaged_spool(() => {
    if each(true, false) {
      main_host().edit_disk(disk => { disk.denied = ["s/{name}"] })
    } else {
      on_disk(() => io.remove("s/{name}"))
      if each(true, false) {
        link("s/{name}", "unmounted")
      } else {
        write_file("s/{name}/inner", "")
      }
    }

    expect_repair_to_stop_at(name)
  })
}

test "whatever fails, a repair keeps just the intact readings" with scenarios {
  set_time_limit(120s)
  with_damaged_spool(() => {
    outcome = simulate(() => run_command("repair s"))
    if each(false, true) { power_loss() }
    (listed, losses) = (run_command("list s"), output_of("losses s"))
    if outcome.exit_code == 0 or listed.exit_code == 0 {
      expect listed.stdout == held_after_repair and losses == losses_after_repair
    } else {
      expect listed.exit_code == 3 and listed.stdout == ""
    }

    is_logged = losses == losses_after_repair
    expect is_logged or losses == losses_before_repair
    expect output_of("repair s") == if is_logged { "" } else { "damaged 6,9,11\n" }
    power_loss()
    expect output_of("list s") == held_after_repair and output_of("losses s") == losses_after_repair
  })
}

test "whatever fails, the next repair gets past three damaged logs" with scenarios {
  set_time_limit(120s)
  harm = each(sample_harms)
  with_nine_readings(capacity: 130, () => {
    _ = output_of("add s", "91 abc\n92 abc\n93 abc\n94 abc\n95 abc\n")
    _ = output_of("add s", "96 abc\n")
    _ = output_of("ack s", receipts.line("5,7"))
    flip_bit("00000003.seg", 0)
    flip_bit("00000003.seg", 20)
    expect output_of("repair s") == "damaged 9,11\n"

    // Each log has two entries, and a flip destroys just the first.
    for name in ["00000000.ack", "00000000.loss", "00000000.dmg"] { damage(name, harm) }
    flip_bit("00000002.seg", 10)
    outcome = simulate(() => run_command("repair s"))
    if each(false, true) { power_loss() }
    if outcome.exit_code != 0 { _ = output_of("repair s") }

    (held, first_losses) = if harm is :flip(_, _) {
      ("3 4 5 8 10 12 13 14 15", "1 damaged\n2 from 20 to 20\n")
    } else {
      ("3 4 5 7 8 10 12 13 14 15", "1-2 damaged\n")
    }

    expect ids_in(output_of("list s")) == held
    expect output_of("losses s") == "{first_losses}6 damaged\n9 damaged\n11 damaged\n"
  })
}

test "a repair and another command at once act as if one ran after the other" with scenarios {
  set_time_limit(120s)
  (other, input) = each(
    ("repair s", ""),
    ("add s", "100 abc\n"),
    ("ack s", "3,5,9*8db5373a\n"),
    ("batch s --bytes 1000", ""),
  )

  with_damaged_spool(() => if each(true, false) {
    check_concurrent("repair s", other, reads: state_commands, second_input: input)
  } else {
    check_concurrent(other, "repair s", reads: state_commands, first_input: input)
  })
}
