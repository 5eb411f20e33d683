// The user's own files in the spool's folder.
import server/scenarios { main_host, read_file_bytes }
import ../fixtures { numbered_lines }
import ../main { Run, saved_manifest, size_of_file, with_saved_receipts, with_tool }
import ../manifests

test "receipts that are saved in the spool's folder stay there" with scenarios {
  with_saved_receipts(() => {
    expect read_file_bytes("r/20270106.ack") == "1-3,5*bc207b1d\n".bytes
    expect read_file_bytes("r/20270107.ack") == "9*1a2cc12c\n".bytes
  })
}

// A name like the spool's own, whose number is too high for a small spool or has too many zeros.
data Lookalike { number: u64, zeros: u8, kind: manifests.FileKind }

fn Lookalike.name(self) -> Text {
  width = @zeros % 3 + if @number < 20 { 9 } else { 8 }
  "{"{@number}".pad_start(width, '0')}.{@kind.extension}"
}

test "every command leaves the user's files alone, and answers as if they weren't there" (
  lookalikes: List<Lookalike>,
) with scenarios {
  set_time_limit(120s)
  history: List<(Text, Text)> = [("list s", ""), ("init s --capacity 100 --segment-size 40", "")]
    + [("add s", numbered_lines(9))]
    + Run.all.map(run => (copy run.arguments, copy run.input))
    + [("set s --when-full thin", ""), ("repair s", ""), ("losses s", ""), ("status s", "")]

  with_tool(() => {
    (cluttered, tidy) = (main_host(), scenarios.host("tidy"))
    var saved = Set<Text>()
    for (arguments, input) in history {
      // With no manifest, eight digits that begin with 0 are taken for what's left of a spool.
      for name in lookalikes.map(file => file.name()) {
        is_safe = size_of_file("manifest") is not none or name[0] != '0' or name[8] != '.'
        if is_safe and not saved.has(name) {
          cluttered.write_file("s/{name}", "mine")
          saved.add(name)
        }
      }

      if arguments == "repair s" {
        segment = "s/{saved_manifest().segments[0].file_name()}"
        for host in [cluttered, tidy] { host.write_file(segment, "") }
      }

      expect cluttered.run_command(arguments, input) == tidy.run_command(arguments, input)
      for name in saved { expect cluttered.read_file("s/{name}") == "mine" }
    }
  })
}
