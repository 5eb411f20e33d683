// Making a batch, and where it can be written.
import server/scenarios { CommandResult, run_command, write_file }
import ../main { contact, link, output_of, refused, size_of_file, with_nine_readings }
import ../receipts

test "a batch fits its allowance, and is the same until it's acknowledged" with scenarios {
  with_nine_readings(() => {
    for _ in 0..2 { expect contact(39) == "9 90 abc\n5 50 abc\n3 30 abc\n" }
    expect output_of("init empty --capacity 1") == "" and output_of("batch empty --bytes 9") == ""
  })
}

test "the next contact fills the gaps that the acknowledgments leave" with scenarios {
  with_nine_readings(() => {
    expect contact(30) == "9 90 abc\n5 50 abc\n3 30 abc\n"

    // Reading 5 never arrived, which leaves the widest gap from 30 to 90.
    expect output_of("ack s", receipts.line("3,9")) == "acknowledged 3,9\n"
    expect contact(20) == "6 60 abc\n4 40 abc\n"
    expect output_of("ack s", receipts.line("3,9")) == ""
    expect output_of("ack s", receipts.line("1-8")) == "acknowledged 1-2,4-8\n"
    expect contact(100) == "" and output_of("add s", "95 abc\n") == "added 10\n"
  })
}

test "a reading that can't fit any such contact is mentioned" with scenarios {
  with_nine_readings(() => {
    expect run_command("batch s --bytes 9")
      == CommandResult { stderr: "spool: left out 9 readings too large for this contact\n" }
  })
}

test "a reading that only fits a contact by itself doesn't stall the backlog" with scenarios {
  with_nine_readings(() => {
    // It takes 45 bytes, and each contact has only 40 left after its newest reading.
    _ = output_of("add s", "100! {"x".repeat(38)}\n")
    for time in 101..=103 {
      _ = output_of("add s", "{time} abc\n")
      expect run_command("batch s --bytes 50 --out batch")
        == CommandResult { stderr: "spool: left out 1 reading too large for this contact\n" }
      _ = output_of("ack s", output_of("receipt batch"))
    }

    expect output_of("list s") == "10 100! {"x".repeat(38)}\n"
  })
}

test "a batch can't overwrite the spool" with scenarios {
  with_nine_readings(() => {
    expect run_command("batch s --bytes 99 --out s/manifest {each("", "--text")}")
      == refused("--out can't be in the spool's folder")
  })
}

test "a batch can't go through a link to a new file in the spool's folder" with scenarios {
  with_nine_readings(() => {
    write_file("other/notes", "")
    link("direct", "s/new")
    link("chained", "direct")
    link("absolute", "/here/s/new")
    link("other/relative", "../s/new")
    link("alias", "s")
    link("aliased", "alias/new")
    out = each("direct", "chained", "absolute", "other/relative", "aliased", "alias/new")
    expect run_command("batch {each("s", "alias")} --bytes 99 --out {out}")
      == refused("--out can't be in the spool's folder")
    expect size_of_file("new") is none
  })
}

test "a batch can go through a link to a new file elsewhere" with scenarios {
  with_nine_readings(() => {
    link("outbox", "sent")
    _ = output_of("batch s --bytes 20 --out outbox")
    expect output_of("decode sent") == "9 90 abc\n5 50 abc\n"
  })
}
