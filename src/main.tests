// These tests run the real main on a simulated machine.
import server/scenarios { CommandResult, run_command }

fn with_tool(scene: fn()) { scenarios.run(main, autostart: false, scene) }

fn refused(message: Str) -> CommandResult {
  CommandResult { exit_code: 1, stderr: "spool: {message}\n" }
}

test "decode prints a batch, or as much of it as arrived" with scenarios {
  batch = Reading { id: 9, time: 90, payload: "calm".bytes }.encode()
    + Reading { id: 4, time: 40, is_extreme: true, payload: "gale".bytes }.encode()

  with_tool(() => {
    expect run_command("decode", batch) == CommandResult { stdout: "9 90 calm\n4 40! gale\n" }
    expect run_command("decode", batch[..15]) == CommandResult {
      ..refused("the batch is cut short or damaged from byte 11"),
      stdout: "9 90 calm\n",
    }

    expect run_command("decode") == CommandResult {}
    expect run_command("decode x")
      == CommandResult { exit_code: 3, stderr: "spool: x: no such file or folder\n" }
  })
}

test "a receipt has the ranges of just the readings that arrived whole" with scenarios {
  ids: List<readings.Id> = [9, 2, 4, 3, 7]
  batch = ids.flat_map(id => Reading { id, time: id }.encode())
  with_tool(() => {
    expect run_command("receipt", batch) == CommandResult { stdout: "2-4,7,9\n" }
    cut = run_command("receipt", batch[..batch.size - 1])
    expect cut.exit_code == 1 and cut.stdout == "2-4,9\n"
  })
}
