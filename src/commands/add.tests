// Adding readings.
import server/scenarios { run_command, write_file }
import ../main { output_of, refused, size_of_file, with_nine_readings, with_tool }
import ../receipts

test "readings are numbered, kept and listed" with scenarios {
  with_tool(() => {
    expect output_of("init s --capacity 1000") == "" and output_of("list s") == ""
    expect output_of("add s", "0 calm\n\n5! gale\n") == "added 1-2\n"
    write_file("more", "7\n")
    expect output_of("add s more") == "added 3\n" and output_of("add s") == ""
    expect output_of("list s") == "1 0 calm\n2 5! gale\n3 7\n"
  })
}

test "a segment is filled before the next is begun" with scenarios {
  with_nine_readings(() => {
    expect output_of("add s", "100 abc\n110 {"x".repeat(50)}\n120 abc\n") == "added 10-12\n"
    expect List.filled_by(5, i => size_of_file("0000000{i + 1}.seg") else 0) == [40, 40, 20, 57, 10]
  })
}

test "one bad line refuses the whole input" with scenarios {
  with_nine_readings(() => {
    before = output_of("list s")
    not_later = "its time isn't later than the reading before it"
    expect run_command("add s", "90 again\n") == refused("line 1: {not_later}")
    expect run_command("add s", "100 a\n99 b\n") == refused("line 2: {not_later}")
    expect run_command("add s", "100 a\nnoon b\n")
      == refused("line 2: expected TIME or TIME!, and then a space and the payload")
    expect output_of("list s") == before
  })
}

test "--max-step refuses the whole input if a time jumps ahead" with scenarios {
  with_tool(() => {
    too_late = "its time is more than --max-step after the reading before it"
    _ = output_of("init s --capacity 1000")
    expect run_command("add s --max-step 10", "110 calm\n\n121 glitch\n")
      == refused("line 3: {too_late}")
    expect output_of("add s --max-step 10", "110 calm\n120 calm\n130 calm\n") == "added 1-3\n"

    // The last reading still counts once it has left.
    _ = output_of("ack s", receipts.line("1-3"))
    expect run_command("add s --max-step 10", "141 glitch\n") == refused("line 1: {too_late}")
    expect output_of("add s --max-step 10", "140 calm\n") == "added 4\n"

    expect run_command("add s --max-step {each("0", "-1", "x")}").exit_code == 2
    expect output_of("add s", "9000 calm\n") == "added 5\n"
    expect output_of("add s --max-step {Int.max_value()}", "{Int.max_value()}\n") == "added 6\n"
  })
}

test "a reading whose line was cut short isn't stored, so it can be sent again" with scenarios {
  with_tool(() => {
    _ = output_of("init s --capacity 1000")
    expect run_command("add s", "10 wave=12.5\n20 wave=1")
      == refused("line 2: it doesn't end with a newline, so it may be cut short")
    expect output_of("add s", "10 wave=12.5\n20 wave=13.5\n") == "added 1-2\n"
    expect output_of("list s") == "1 10 wave=12.5\n2 20 wave=13.5\n"
  })
}
