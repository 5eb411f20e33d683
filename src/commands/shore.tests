// Reading a batch on shore, and batches as text.
import codec
import server/scenarios { CommandResult, read_file_bytes, run_command, write_file }
import ../main { output_of, refused, with_nine_readings, with_tool }
import ../readings { Reading }
import ../receipts

test "decode prints a batch, or as much of it as arrived" with scenarios {
  batch = Reading { id: 9, time: 90, payload: "calm".bytes }.encode()
    + Reading { id: 4, time: 40, is_extreme: true, payload: "gale".bytes }.encode()

  with_tool(() => {
    expect run_command("decode", batch) == CommandResult { stdout: "9 90 calm\n4 40! gale\n" }
    expect run_command("decode", batch[..15]) == CommandResult {
      ..refused("the batch is cut short or damaged from byte 11"),
      stdout: "9 90 calm\n",
    }

    expect run_command("decode") == CommandResult {}
    expect run_command("decode x")
      == CommandResult { exit_code: 3, stderr: "spool: x: no such file or folder\n" }
  })
}

test "a receipt has the ranges of just the readings that arrived whole" with scenarios {
  ids: List<readings.Id> = [9, 2, 4, 3, 7]
  batch = ids.flat_map(id => Reading { id, time: id }.encode())
  with_tool(() => {
    expect run_command("receipt", batch) == CommandResult { stdout: receipts.line("2-4,7,9") }
    cut = run_command("receipt", batch[..batch.size - 1])
    expect cut.exit_code == 1 and cut.stdout == receipts.line("2-4,9")
  })
}

test "the shore doesn't guess a batch's form, and takes empty input as either" with scenarios {
  (command, nothing) = each(("decode", ""), ("receipt", "*00000000\n"))
  with_nine_readings(() => {
    _ = output_of("batch s --bytes 1000 --out raw")
    _ = output_of("batch s --bytes 1000 --text --out line")
    expect output_of("{command} --text line") == output_of("{command} raw")
    expect run_command(each("{command} line", "{command} --text raw")) == CommandResult {
      ..refused("the batch is cut short or damaged from byte 0"),
      stdout: nothing,
    }

    expect output_of("{command} --text") == nothing and output_of(command) == nothing
  })
}

test "a line fits the allowance with its padding and its newline" with scenarios {
  // One, two and three readings make lines of 17, 29 and 41 bytes.
  (allowance, count) = each((17, 1), (28, 1), (29, 2), (40, 2), (41, 3), (1 << 56, 9))
  with_nine_readings(() => {
    sent = run_command("batch s --bytes {allowance} --text")
    ids: List<readings.Id> = [9, 5, 3, 7, 2, 4, 6, 8, 1]
    batch =
      ids[..count].flat_map(id => Reading { id, time: id * 10, payload: "abc".bytes }.encode())
    expect sent.exit_code == 0 and sent.stdout == "{codec.base64(batch)}\n"
    expect sent.stdout.size <= allowance

    expect run_command("batch s --bytes {allowance} --text --out line")
      == CommandResult { stderr: sent.stderr }
    expect read_file_bytes("line") == sent.stdout.bytes
  })
}

test "if no reading fits as text, there's no line, and they're mentioned" with scenarios {
  with_nine_readings(() => {
    command = "batch s --bytes {each(0, 1, 16)} --text"
    nothing = CommandResult { stderr: "spool: left out 9 readings too large for this contact\n" }
    expect run_command(command) == nothing
    write_file("line", "stale\n")
    expect run_command("{command} --out line") == nothing and read_file_bytes("line")?.size == 0
    _ = output_of("ack s", receipts.line("1-9"))
    expect output_of(command) == ""
  })
}

test "wherever a line is cut or garbled, the shore gets the readings before that" with scenarios {
  with_nine_readings(() => {
    // Each reading has 80 bits, so between them they end at every place in a group.
    line = output_of("batch s --bytes 57 --text")
    for at in 1..line.size {
      arrived = [9, 5, 3, 7].first_items(at * 6 / 80).map(id => "{id} {id}0 abc\n")
      expected = CommandResult {
        ..refused("the batch is cut short or damaged from byte {arrived.size * 10}"),
        stdout: arrived.join(""),
      }

      expect run_command("decode --text", line[..at]) == expected
      for stray in ["?", "="] {
        garbled = "{line[..at]}{stray}{line[at + 1..]}"
        expect garbled == line or run_command("decode --text", garbled) == expected
      }
    }

    // This line is well formed, so it's the second reading's checksum that fails.
    expect run_command("receipt --text", "{line[..20]}+{line[21..]}") == CommandResult {
      ..refused("the batch is cut short or damaged from byte 10"),
      stdout: receipts.line("9"),
    }
  })
}

test "a buoy sends text over a link that garbles and drops it" with scenarios {
  line = "DQqWAWVhc2luZyBvZmZ5Lq3mBgV4Z2FsZfAFdxQHBoIBY2FsbUMgL+wHCIwBY2FsbfrOm94GAm5jYWxtWpCAfA=="
  with_tool(() => {
    expect output_of("init m --capacity 1000") == ""
    expect output_of("add m", "110 calm\n120! gale\n130 calm\n140 calm\n150 easing off\n")
      == "added 1-5\n"
    expect output_of("batch m --bytes 340 --text") == "{line}\n"
    expect output_of("decode --text", "{line}\r\n")
      == "5 150 easing off\n2 120! gale\n3 130 calm\n4 140 calm\n1 110 calm\n"

    broken = refused("the batch is cut short or damaged from byte 29")
    expect run_command("decode --text", "{line[..47]}?{line[48..]}\n")
      == CommandResult { ..broken, stdout: "5 150 easing off\n2 120! gale\n" }
    expect run_command("receipt --text", line[..39])
      == CommandResult { ..broken, stdout: "2,5*17ea6b22\n" }
    expect output_of("ack m", "2,5*17ea6b22\n") == "acknowledged 2,5\n"
    expect output_of("batch m --bytes 340 --text")
      == "BwaCAWNhbG1DIC/sBwiMAWNhbG36zpveBgJuY2FsbVqQgHw=\n"
  })
}
