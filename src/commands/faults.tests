// Kills, power cuts, failing disks, and commands that run at once. Those of a repair are in
// repair.tests.
import io
import server/scenarios { check_all_or_nothing, check_concurrent, power_loss, run_command }
import ../fixtures { numbered_lines }
import ../main {
  Run, all_files, contact, next_ids, on_disk, output_of, saved_manifest, scattered_receipt,
  size_of_file, state_commands, with_busy_spool, with_four_segments, with_nine_readings, with_tool,
}
import ../receipts

// The bytes in the spool's folder, other than the manifest and those that it counts.
fn leftover_size() -> Int {
  manifest = saved_manifest()
  total = all_files("s/").values().sum(contents => Int(contents.size))
  total - manifest.encode().size - manifest.files().sum(extent => Int(extent.size))
}

test "whatever fails, init makes a whole spool or none" with scenarios {
  with_tool(() => check_all_or_nothing("init s --capacity 100", reads: ["status s"]))
}

test "whatever fails, a change is made completely or not at all" with scenarios {
  set_time_limit(120s)
  change = each(Run.add_with_room, Run.add_when_full, Run.ack_one, Run.ack_most, Run.ack_edges)
  with_busy_spool(() => check_all_or_nothing(change.arguments, change.input, reads: state_commands))
}

test "whatever fails, a spool is thinned completely or not at all" with scenarios {
  set_time_limit(120s)
  with_nine_readings(capacity: 100, options: "--when-full thin", () => {
    _ = output_of("ack s", receipts.line("1,7"))
    check_all_or_nothing("add s", Run.add_when_full.input, reads: state_commands)
  })
}

test "whatever fails, set happens completely or not at all" with scenarios {
  with_busy_spool(
    () => check_all_or_nothing("set s --when-full thin", reads: state_commands + ["status s"])
  )
}

test "whatever fails, two rounds that both copy readings lose none" with scenarios {
  set_time_limit(120s)
  with_four_segments(() => check_all_or_nothing("ack s", scattered_receipt, reads: state_commands))
}

// A failed sync loses whole blocks of 4,096 bytes, and these readings cross them.
test "whatever fails, a round that fills several large segments loses nothing" with scenarios {
  set_time_limit(120s)
  with_tool(() => {
    _ = output_of("init s --capacity 100000 --segment-size 6500")
    _ = output_of("add s", numbered_lines(22, "x".repeat(2100), first: 0, step: 1))
    receipt = receipts.line("1-2,4-5,7-8,10-11,13-14,16-17,19-20")
    check_all_or_nothing("ack s", receipt, reads: ["list s"])
  })
}

// This receipt moves an edge of each logged range, and has the log rewritten. If either edge kept
// its old time, readings 3 to 5 would go in another order.
test "after an interrupted ack, the next batch fills the old gaps or the new ones" with scenarios {
  (before, after) = ("9 4 2 5 3 6 8", "9 4 3 5")
  with_busy_spool(() => {
    expect next_ids() == before
    outcome = simulate(() => run_command("ack s", Run.ack_edges.input))
    power_loss()
    ids = next_ids()
    expect ids == after or (ids == before and outcome.exit_code != 0)

    _ = output_of("ack s", Run.ack_edges.input)
    expect next_ids() == after and size_of_file("00000000.ack") is none
  })
}

test "an id that has been sent never goes to another reading" with scenarios {
  with_nine_readings(() => {
    _ = simulate(() => run_command("add s", "100 first\n"))
    _ = contact(1000)
    receipt = output_of("receipt batch")
    power_loss()

    _ = output_of("add s", "110 second\n")
    _ = output_of("ack s", receipt)
    expect output_of("list s").ends_with(" 110 second\n")
  })
}

test "whatever fails, the next writer gets all of the room back" with scenarios {
  set_time_limit(120s)
  change = each(Run.add_with_room, Run.add_when_full, Run.ack_one, Run.ack_most, Run.ack_edges)
  with_busy_spool(() => {
    // Freeing room isn't durable, so the power may fail before the next writer, but not after it.
    _ = simulate(except: [:power_loss], () => run_command(change.arguments, change.input))
    if each(false, true) { power_loss() }
    _ = output_of("ack s")
    expect leftover_size() == 0
  })
}

test "whatever fails as leftover files are made or freed, the next writer frees them"
    with scenarios {
  set_time_limit(120s)
  lines = numbered_lines(20, first: 100, step: 1)
  with_nine_readings(() => {
    if each(true, false) {
      _ = simulate(() => run_command("add s", lines))
    } else {
      committed = all_files()["s/manifest"]
      _ = output_of("add s", lines)
      on_disk(() => io.save("s/manifest", committed))
      _ = simulate(() => run_command("ack s"))
    }

    _ = output_of("ack s")
    listed = saved_manifest().segments.map(extent => "s/{extent.file_name()}")
    expect all_files("s/").keys().sorted() == listed + ["s/manifest"]
  })
}

test "two commands at once act as if one ran after the other" with scenarios {
  set_time_limit(120s)
  (first, second) = (each(Run.all), each(Run.all))
  with_busy_spool(
    () => check_concurrent(
      first.arguments,
      second.arguments,
      reads: state_commands,
      first_input: first.input,
      second_input: second.input,
    )
  )
}

test "set and another command at once act as if one ran after the other" with scenarios {
  set_time_limit(120s)
  (set, other) = ("set s --when-full thin", each(Run.add_when_full, Run.ack_most))
  reads = state_commands + ["status s"]
  with_busy_spool(() => if each(true, false) {
    check_concurrent(set, other.arguments, reads: reads, second_input: other.input)
  } else {
    check_concurrent(other.arguments, set, reads: reads, first_input: other.input)
  })
}
