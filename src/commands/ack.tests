// Taking receipts, and the compaction that follows.
import server/scenarios { run_command }
import ../main {
  contact, ids_in, output_of, refused, scattered_receipt, size_of_file, with_four_segments,
  with_nine_readings,
}
import ../readings { Reading }
import ../receipts

test "one bad range refuses the whole receipt" with scenarios {
  with_nine_readings(() => {
    before = output_of("list s")
    expect run_command("ack s", receipts.line("1,8-10")) == refused("reading 10 was never added")
    expect run_command("ack s", receipts.line("1,5-2"))
      == refused("\"5-2\" isn't a range such as 7 or 7-12")
    expect run_command("ack s --unchecked", "1,2")
      == refused("the ranges don't end with a newline, so they may be cut short")
    expect output_of("list s") == before
  })
}

test "bare ranges need --unchecked, which still refuses a wrong check" with scenarios {
  with_nine_readings(() => {
    mixed = "3,5,9*8db5373a\n1-2\n"
    expect run_command("ack s", mixed) == refused("a receipt has no check")
    expect run_command("ack s --unchecked", "1-2\n3,5-9*8db5373a\n")
      == refused("a receipt doesn't match its check")
    expect output_of("ack s --unchecked", mixed) == "acknowledged 1-3,5,9\n"
  })
}

test "a receipt with a flipped bit is refused" with scenarios {
  with_nine_readings(() => {
    before = output_of("list s")
    expect contact(30) == "9 90 abc\n5 50 abc\n3 30 abc\n"
    outcome = run_command("ack s", output_of("receipt batch").replace("5,9", "5-9"))
    expect outcome.exit_code == 1 and outcome.stderr.contains("check")
    expect output_of("list s") == before
  })
}

test "whichever byte of a receipt changes, it releases only what the shore named" (
  arrivals: u16,
  flipped_bits: u8,
) with scenarios {
  set_time_limit(120s)
  ids = List.filled_by(9, i => i + 1)
  arrived = ids.filter(id => (arrivals >> (id - 1)) % 2 == 1)
  with_nine_readings(() => {
    receipt = output_of("receipt", arrived.flat_map(id => Reading { id, time: id }.encode()))
    for at in 0..receipt.size {
      var garbled = copy receipt.bytes
      garbled[at] ^= flipped_bits
      _ = run_command("ack s", garbled)
    }

    _ = output_of("ack s", receipt)
    unnamed = ids.filter(id => not arrived.has(id))
    expect output_of("list s") == unnamed.map(id => "{id} {id}0 abc\n").join("")
  })
}

test "the log of acknowledgments starts afresh once its ranges have merged" with scenarios {
  with_nine_readings(() => {
    _ = output_of("ack s", receipts.line("1,5,7,9"))
    expect size_of_file("00000000.ack") == 36
    _ = output_of("ack s", receipts.line("6,8"))
    expect size_of_file("00000000.ack") is none and size_of_file("00000004.ack") == 18
    expect output_of("list s") == "2 20 abc\n3 30 abc\n4 40 abc\n"
  })
}

test "a mostly acknowledged segment has the rest of its readings copied forward" with scenarios {
  with_nine_readings(() => {
    _ = output_of("ack s", receipts.line("1,3"))
    expect size_of_file("00000001.seg") == 40
    _ = output_of("ack s", receipts.line("4"))
    expect size_of_file("00000001.seg") is none
    expect output_of("decode s/00000003.seg") == "9 90 abc\n2 20 abc\n"
    expect ids_in(output_of("list s")) == "2 5 6 7 8 9"
  })
}

test "readings aren't copied into a segment that's about to be compacted" with scenarios {
  with_four_segments(() => {
    _ = output_of("ack s", scattered_receipt)
    expect output_of("list s") == [1, 2, 7, 8, 13, 14, 19, 20].map(id => "{id} {id} abc\n").join("")
  })
}
