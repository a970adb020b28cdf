// Helpers for the tests that run the real main on a simulated machine.
import file_details
import io
import sim
import tasks
import server/scenarios { CommandResult, run_command }
import ./main

pub fn with_tool(scene: fn()) { scenarios.run(main.main, autostart: false, scene) }

pub fn remove_trees(paths: [Text]) {
  for path in paths { io.Folder.open_to_edit(".").remove_tree(path) }
}

pub fn folders_in_store() -> List<Text> {
  listed = io.Folder.open_to_read("store").walk(enter: _ => true)
  listed.filter(entry => entry.stat.kind == :folder).map(entry => entry.name).sorted()
}

// No timestamp shows a change that's made in the same tick of the disk's clock as the last one.
pub fn let_disk_clock_tick() { _ = tasks.sleep(10ms) }

// Changes a file and then puts its modification time back, as `cp -p` and `rsync -t` can.
pub fn keeping_time(path: Path, change: fn() fails io.Error) {
  before = file_details.metadata(path, follow: false) else panic("the test made this file")
  change()
  file_details.set_times(path, before.modified, before.accessed)
}

// Runs a command for each of its file operations, with `interrupt` just before that one.
// `interrupt` is given the process, in the form that `sim.kill` takes.
pub fn interrupt_each_operation(
  command: Str,
  set_up: fn() fails io.Error,
  interrupt: concurrent fn(Int),
  check: fn(CommandResult) fails io.Error,
) {
  _ = pause_each_operation(command, set_up, check, caller => {
    interrupt(caller)
    :go_on
  })
}

// Runs a command for each of its file operations, and has the desk change the store just before it.
pub fn run_during(
  command: Str,
  set_up: fn() fails io.Error,
  change: concurrent fn() fails io.Error,
) -> List<CommandResult> {
  var results = List<CommandResult>()
  interrupt_each_operation(
    command,
    set_up,
    _ => { expect change() succeeds },
    result => results.push(result),
  )

  results
}

// Runs a refile, and pauses it for `meanwhile` as soon as it has moved a form to `home`.
pub fn pause_after_move(
  command: Str,
  home: Path,
  set_up: fn() fails io.Error,
  meanwhile: concurrent fn() fails io.Error,
) -> CommandResult {
  result = pause_each_operation(
    command,
    set_up,
    _ => {},
    _ => {
      if not (io.exists(home) catch e { panic("{e}") }) { return :go_on }
      expect meanwhile() succeeds
      :stop
    },
  )

  result else panic("no form moved to {home.display()}")
}

type Next = go_on | stop

// Sets up, runs and checks the command again and again, and pauses it one file operation later each
// time. Returns the result of the run in which `pause` said to stop, or none if it never did.
fn pause_each_operation(
  command: Str,
  set_up: fn() fails io.Error,
  check: fn(CommandResult) fails io.Error,
  pause: concurrent fn(Int) -> Next,
) -> CommandResult? {
  var operation = 0
  loop {
    operation += 1
    set_up()
    (result, paused) = sim.pause_at_file_operation(operation, 1m, () => run_command(command), pause)
    next = try paused
    check(result)
    if next == :stop { return result }
  }
}
