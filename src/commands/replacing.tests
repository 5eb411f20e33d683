// Replacing a spool while a command is running.
import file_details
import io
import sim
import server/scenarios { CommandResult, run_command, start_command }
import ../fixtures { numbered_lines }
import ../main {
  Run, all_files, link, on_disk, output_of, refused, with_busy_spool, with_nine_readings,
}
import ../receipts

// The ways to clear the name s for a new spool. For `relink`, s is a link to the spool's folder.
table Clearing | new_folder: Str {
  move         | "s/"
  remove       | "s/"
  empty        | "s/"
  relink       | "new/"
}

fn with_spool_to_replace(how: Clearing, scene: fn()) {
  with_busy_spool(() => {
    if how is :relink {
      on_disk(() => io.rename("s", "old"))
      link("s", "old")
    }

    scene()
  })
}

fn clear_the_name(how: Clearing) {
  match how {
    :move => io.rename("s", "old")
    :remove => io.remove_tree("s")
    :empty => for name in io.list_names("s") { io.remove("s/{name}") }
    :relink => {
      io.make_folders("new")
      io.remove("s")
      file_details.make_symlink("new", "s")
    }
  }
}

// Returns the new spool's files. If a command is still writing in a folder that's emptied, init
// waits for it, and then makes no spool.
fn replace_spool(how: Clearing) -> Map<Text, List<u8>>? {
  on_disk(() => clear_the_name(how))
  made = run_command("init s --capacity 100 --segment-size 40")
  if how is :empty and made == refused("that folder isn't empty") { return none }
  expect made == CommandResult {}
  expect output_of("add s", numbered_lines(9, "new")) == "added 1-9\n"
  files = all_files(how.new_folder)
  expect files.has("{how.new_folder}manifest")
  files
}

fn expect_new_spool_to_have(files: Map<Text, List<u8>>?, how: Clearing) {
  expect all_files(how.new_folder) == files
  expect output_of("list s").ends_with("9 90 new\n")
}

test "an ack that's held up while its spool is replaced leaves the new one alone" with scenarios {
  with_nine_readings(() => {
    ack = start_command("ack s")
    expect ack.wait_for_exit(1s) is none
    on_disk(() => io.rename("s", "old"))
    _ = output_of("init s --capacity 5000")
    expect output_of("add s", "20 x\n30 y\n40 z\n") == "added 1-3\n"
    ack.type_text(receipts.line("1-3"))
    ack.close_input()
    expect ack.wait_for_exit(1s) == 0 and ack.stdout() == "acknowledged 1-3\n"
    expect output_of("list s") == "1 20 x\n2 30 y\n3 40 z\n"
    expect output_of("list old").starts_with("4 40 abc\n")
  })
}

test "whenever its spool is replaced, and however, no command changes the new one" with scenarios {
  set_time_limit(120s)
  (arguments, input) = each(
    ("add s", Run.add_when_full.input),
    ("ack s", Run.ack_most.input),
    ("set s --when-full thin", ""),
    ("repair s", ""),
  )

  // A command's first operation opens the folder. If that's reused, it needs the manifest too.
  how = each(Clearing.all)
  begun_by = if how is :empty { 5 } else { 2 }
  operation = each(begun_by..=200)
  with_spool_to_replace(how, () => {
    if arguments == "repair s" { on_disk(() => io.save("s/00000003.seg", "x")) }
    (outcome, replaced) = sim.pause_at_file_operation(
      operation,
      5s,
      () => run_command(arguments, input),
      _ => replace_spool(how),
    )

    if operation == 200 { expect replaced is none }  // So no later operation is left out.
    expect outcome.exit_code is 0 | 3
    if replaced is some(some(files)) { expect_new_spool_to_have(files, how) }
  })
}

test "a command that's waiting for its input keeps to its own spool, or else fails" with scenarios {
  (change, how) = (each(Run.add_with_room, Run.ack_most), each(Clearing.all))
  with_spool_to_replace(how, () => {
    command = start_command(change.arguments)
    expect command.wait_for_exit(1s) is none
    files = replace_spool(how)
    command.type_text(change.input)
    command.close_input()
    expect command.wait_for_exit(1s) == if how is :move | :relink { 0 } else { 3 }
    expect_new_spool_to_have(files, how)
  })
}
