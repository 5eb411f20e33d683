// What a full spool loses under each setting, and how that's reported.
import server/scenarios { remove_file, run_command, write_file }
import ../main { next_ids, output_of, refused, size_of_file, with_nine_readings, with_tool }
import ../receipts

test "a full spool drops its oldest ordinary readings, and records them" with scenarios {
  with_nine_readings(capacity: 100, () => {
    expect output_of("add s", "100! abc\n") == "added 10\n" and output_of("losses s") == ""
    expect output_of("add s", "110 abc\n120 abc\n") == "added 11-12\nlost 1-2\n"
    expect output_of("losses s") == "1-2 from 10 to 20\n"
    expect output_of("list s").lines().size == 10 and size_of_file("00000001.seg") is none

    // An acknowledgment that comes too late leaves the record as it is.
    expect output_of("ack s", receipts.line("2-3")) == "acknowledged 3\n"
    expect output_of("losses s") == "1-2 from 10 to 20\n"
  })
}

test "the room that acknowledged readings take is used before anything is lost" with scenarios {
  with_nine_readings(capacity: 90, () => {
    _ = output_of("ack s", receipts.line("2,6"))
    expect output_of("add s", "100 abc\n110 abc\n") == "added 10-11\n"
    expect output_of("list s").lines().size == 9
  })
}

test "an input can be larger than the spool, but a reading can't" with scenarios {
  with_tool(() => {
    _ = output_of("init s --capacity 20")
    expect output_of("add s", "1! abc\n2 abc\n3 abc\n4 abc\n") == "added 1-4\nlost 2-3\n"
    expect run_command("add s", "5 fourteen bytes\n")
      == refused("line 1: the reading is larger than the spool's whole capacity")
    expect output_of("list s") == "1 1! abc\n4 4 abc\n"
  })
}

test "the status accounts for every reading" with scenarios {
  with_nine_readings(capacity: 90, () => {
    _ = output_of("add s", "100 abc\n")
    _ = output_of("ack s", receipts.line("5,8"))
    expect output_of("status s") == """
      added 10
      acknowledged 2
      lost 1
      held 7 in 70 bytes
      used 90 of 90 bytes in 3 segments
      when full oldest
      widest hole from 10 to 20

      """
  })
}

test "a spool that thins spreads its losses, which are like any others" with scenarios {
  with_nine_readings(capacity: 90, options: "--when-full thin", () => {
    expect output_of("status s").ends_with(" segments\nwhen full thin\n")
    expect output_of("add s", "91 abc\n92 abc\n100 abc\n110 abc\n")
      == "added 10-13\nlost 1-2,10-11\n"
    expect output_of("add s", "120 abc\n130 ab\n") == "added 14-15\nlost 4,6\n"
    expect output_of("ack s", receipts.line("4,10")) == ""
    expect output_of("losses s")
      == "1-2 from 10 to 20\n4 from 40 to 40\n6 from 60 to 60\n10-11 from 91 to 92\n"
    expect output_of("status s").ends_with("when full thin\nwidest hole from 10 to 30\n")
    expect next_ids() == "15 7 3 12 5 8 13 9 14"
  })
}

test "init and set take just the two choices for a full spool" with scenarios {
  with_tool(() => {
    wrong = each("", "newest", "Thin", "th", "1")
    expect run_command("init s --capacity 9 --when-full {wrong}").exit_code == 2
    expect run_command("set s --when-full thin") == refused("there's no spool in that folder")
    _ = output_of("init s --capacity 9 --when-full oldest")
    expect run_command(each("set s", "set s --when-full {wrong}")).exit_code == 2
    expect output_of("status s").ends_with(" segments\nwhen full oldest\n")
  })
}

test "set doesn't need the segments" with scenarios {
  with_nine_readings(() => {
    remove_file("s/00000003.seg")
    expect output_of("set s --when-full thin") == "" and output_of("repair s") == "damaged 9\n"
    expect output_of("status s").ends_with("when full thin\nwidest hole from 80 to 90\n")
  })
}

test "a buoy thins around an acknowledged and a damaged reading, and is then set back"
    with scenarios {
  with_tool(() => {
    expect output_of("init t --capacity 72 --segment-size 1 --when-full thin") == ""
    expect output_of("add t", "200 calm\n220 calm\n230 calm\n240 calm\n250 calm\n260 calm\n")
      == "added 1-6\n"
    expect output_of("ack t", "3*71cee914\n") == "acknowledged 3\n"
    write_file("t/00000004.seg", "")
    expect output_of("repair t") == "damaged 4\n"
    expect output_of("add t", "270 calm\n300 calm\n310! gale\n320 calm\n330 calm\n340 calm\n")
      == "added 7-12\nlost 1-2,6,10\n"
    expect output_of("set t --when-full oldest") == ""
    expect output_of("add t", "350 calm\n") == "added 13\nlost 5\n"
    expect output_of("status t") == """
      added 13
      acknowledged 1
      lost 6
      held 6 in 72 bytes
      used 72 of 72 bytes in 6 segments
      when full oldest
      widest hole from 230 to 270

      """
  })
}
