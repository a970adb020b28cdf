// These tests run the real `refile --prune` on a simulated machine.
import file_details
import io
import sim
import system
import server/scenarios { CommandResult, main_host, run_command, write_file }
import ./helpers {
  folders_in_store, interrupt_each_operation, let_disk_clock_tick, pause_after_move, remove_trees,
  with_tool,
}

const refile_by_last_two = `refile store {last:2} {first:2}/{first:3-4}`
const flatten = "refile store . --prune"

// A path that ends in a slash is an empty folder.
fn write_store(paths: [Text]) {
  here = io.Folder.open_to_edit(".")
  for path in paths {
    if path.strip_suffix("/") is some(folder) {
      here.make_folders("store/{folder}")
    } else {
      write_file("store/{path}", "signed")
    }
  }
}

fn folder_lines(result: CommandResult) -> List<Text> {
  lines = result.stdout.lines().filter(line => line.cut('\t').0 is "remove" | "removed" | "kept")
  lines.map(line => "{line}")
}

test "a plan lists the folders that its moves would empty, and --apply removes them"
    with scenarios {
  plan = """
    move\told/x/0000007.pdf\t07/0000007.pdf
    move\t00/12/0012345.pdf\t45/0012345.pdf
    move\t00/77/0077146.pdf\t46/0077146.pdf
    remove\t00/12
    remove\t00/77
    remove\told/x
    remove\t00
    3 forms
      0 at home
      3 to move (1 to recover)
      0 held
      4 folders to remove

    """
  changes = """
    moved\told/x/0000007.pdf\t07/0000007.pdf
    moved\t00/12/0012345.pdf\t45/0012345.pdf
    moved\t00/77/0077146.pdf\t46/0077146.pdf
    removed\t00/12
    removed\t00/77
    removed\told/x
    removed\t00
    3 forms
      0 at home
      3 moved (1 recovered)
      0 held
      4 folders removed

    """
  with_tool(() => {
    write_store(["00/12/0012345.pdf", "00/77/0077146.pdf", "old/x/0000007.pdf", "old/Thumbs.db"])
    expect run_command("{refile_by_last_two} --prune")
      == CommandResult { exit_code: 1, stdout: plan }
    expect folders_in_store() == ["00", "00/12", "00/77", "old", "old/x"]
    expect run_command("{refile_by_last_two} --prune --apply") == CommandResult { stdout: changes }
    expect folders_in_store() == ["07", "45", "46", "old"]
    expect run_command("{refile_by_last_two} --prune") == CommandResult {
      stdout: "3 forms\n  3 at home\n  0 to move (0 to recover)\n  0 held\n  0 folders to remove\n",
    }
  })
}

test "folders are listed deepest first, and then in the order of their paths' bytes"
    with scenarios {
  not_utf8 = system.decode_file_name([0x80])
  with_tool(() => {
    write_store(["x\ty/1", "a/z/2", "a-b/z/3", "é/4", "{not_utf8}/5", "z/z/z/6"])
    expect folder_lines(run_command(flatten))
      == ["z/z/z", "a-b/z", "a/z", "z/z", "a", "a-b", `x\x09y`, "z", `\x80`, "é"].map(
        path => "remove\t{path}"
      )
  })
}

test "a folder stays if it holds anything but emptied folders, or gets a form" with scenarios {
  other = each("00/e/", "00/e/e/", "00/Thumbs.db", "00/x/7.pdf", "00/0043.pdf", "1100.pdf")
  with_tool(() => {
    write_store(["00/00/0042.pdf", "43/0043.pdf", other])
    result = run_command("{refile_by_last_two} --prune")
    expect folder_lines(result) == ["remove\t00/00"]
    expect result.stdout.ends_with(" held\n  1 folder to remove\n")
  })
}

test "an incomplete plan prints what it does without --prune" with scenarios {
  with_tool(() => {
    write_store(["old/0042.pdf"])
    file_details.make_symlink("loop", "store/loop")
    result = run_command("{flatten} {each("", "--apply")}")
    expect result.exit_code == 3 and result == run_command("refile store .")
    expect folders_in_store() == ["old"]
  })
}

// Each of these leads to or through old/x.
fn make_link_that_needs_a_folder() {
  file_details.make_pipe("store/pipe", 0o600)
  file_details.make_symlink("store/old/x", "alias")
  target = each(
    "old/x",
    "./old//x/.",
    "/here/store/old/x/",
    "../store/old/x",
    "old/x/..",
    "old/x/../../0041.pdf",
    "old/x/../../pipe",
    "../alias",
    "/../here/alias/../../0041.pdf",
    "top/top/old/x/../..",
  )

  file_details.make_symlink(".", "store/top")
  file_details.make_symlink(system.any_path(target), "store/link")
}

test "an emptied folder is kept if a link leads to it or through it" with scenarios {
  with_tool(() => {
    write_store(["0041.pdf", "old/x/y/0042.pdf", "old/z/0043.pdf"])
    make_link_that_needs_a_folder()
    plan = run_command(flatten)
    expect folder_lines(plan)
      == ["remove\told/x/y", "kept\told/x\ta link leads here", "remove\told/z"]
    expect plan.exit_code == 1 and plan.stdout.ends_with("  0 held\n  2 folders to remove\n")

    applied = run_command("{flatten} --apply")
    expect folder_lines(applied)
      == ["removed\told/x/y", "kept\told/x\ta link leads here", "removed\told/z"]
    expect applied.exit_code == 0 and applied.stdout.ends_with("  0 held\n  2 folders removed\n")
    expect folders_in_store() == ["old", "old/x"] and io.exists("store/link")
  })
}

test "a link's way goes on from where another link leads, and not from that link" with scenarios {
  with_tool(() => {
    write_store(["old/0042.pdf", "x/old/0043.pdf", "x/empty/"])
    file_details.make_symlink("x/empty", "store/down")
    file_details.make_symlink("down/../old", "store/link")
    expect folder_lines(run_command(flatten)) == ["kept\tx/old\ta link leads here", "remove\told"]
  })
}

test "a folder stays if a form moves into it, or a spare copy is left in it" with scenarios {
  stdout = """
    moved\t00/0042.pdf\t42/0042.pdf
    moved\t11/1100.pdf\t00/1100.pdf
    moved\t22/2244.pdf\t44/2244.pdf
    removed\t11
    4 forms
      1 at home
      3 moved (0 recovered)
      0 held
      1 folder removed

    """
  with_tool(() => {
    write_store(["00/0042.pdf", "11/1100.pdf", "22/2243.pdf", "43/2243.pdf", "22/2244.pdf"])
    expect run_command(`refile store {last:2} {first:2} --apply --prune`)
      == CommandResult { stdout }
  })
}

test "a folder that an earlier run emptied stays, and so do those above it" with scenarios {
  with_tool(() => {
    write_store(["a/b/0042.pdf", "a/c/00043.pdf"])
    expect run_command(`refile store {last:2} --digits 4 --apply`) == CommandResult {
      stdout: "moved\ta/b/0042.pdf\t42/0042.pdf\n1 form\n  0 at home\n  1 moved (1 recovered)\n  0 held\n",
    }

    expect run_command(`refile store {last:2} --apply --prune`) == CommandResult {
      stdout: """
        moved\ta/c/00043.pdf\t43/00043.pdf
        removed\ta/c
        2 forms
          1 at home
          1 moved (1 recovered)
          0 held
          1 folder removed

        """,
    }

    expect folders_in_store() == ["42", "43", "a", "a/b"]
  })
}

test "a held form keeps its folder, and doesn't stop the others from going" with scenarios {
  stdout = """
    moved\tx\\x09y/0042.pdf\t0042.pdf
    moved\ta/z/0043.pdf\t0043.pdf
    moved\ta-b/z/0044.pdf\t0044.pdf
    held\tv/7.pdf\tits copies differ
    removed\ta-b/z
    removed\ta/z
    removed\ta
    removed\ta-b
    removed\tx\\x09y
    4 forms
      0 at home
      3 moved (3 recovered)
      1 held
      5 folders removed

    """
  with_tool(() => {
    write_store(["x\ty/0042.pdf", "a/z/0043.pdf", "a-b/z/0044.pdf", "v/7.pdf"])
    write_file("store/w/7.pdf", "a draft")
    expect run_command("{flatten} --apply") == CommandResult { exit_code: 1, stdout }
  })
}

test "a folder that the system won't remove is kept, and that's no failure" with scenarios {
  with_tool(() => {
    write_store(["a/b/c\t/0041.pdf", "a/d/0042.pdf"])
    file_details.chmod("store/a/b", 0o555)
    result = run_command("{flatten} --apply")
    expect folder_lines(result) == ["kept\ta/b/c\\x09\taccess is denied", "removed\ta/d"]
    expect result.exit_code == 0 and result.stdout.ends_with("  0 held\n  1 folder removed\n")
    expect result.stderr == "" and folders_in_store() == ["a", "a/b", "a/b/c\t"]
  })
}

test "a failed move keeps the folder that it's from, but not the one that it's for" with scenarios {
  stdout = """
    moved\t00/0042.pdf\t42/0042.pdf
    failed\tx/y/1100.pdf\tits home is on another disk
    removed\t00
    2 forms
      0 at home
      1 moved (1 recovered)
      0 held
      1 folder removed
      1 failed

    """
  with_tool(() => {
    write_store(["00/0042.pdf", "x/y/1100.pdf"])
    main_host().edit_disk(disk => disk.mount("store/x"))
    expect run_command(`refile store {last:2} --apply --prune`)
      == CommandResult { exit_code: 3, stdout }
  })
}

test "no folder is removed unless the moves are on the disk" with scenarios {
  with_tool(() => {
    write_store(["a/b/0042.pdf"])
    main_host().edit_disk(disk => { disk.syncs_before_failure = 0 })
    result = run_command("{flatten} --apply")
    expect folder_lines(result) == ["kept\ta/b\tthe moves couldn't be synced"]
    expect result.exit_code == 3 and result.stdout.ends_with("  0 folders removed\n")
    expect folders_in_store() == ["a", "a/b"]
  })
}

test "a removal that can't be synced is reported, but is no failure" with scenarios {
  with_tool(() => {
    write_store(["a/0042.pdf"])
    main_host().edit_disk(disk => { disk.syncs_before_failure = 2 })  // The move syncs two folders.
    result = run_command("{flatten} --apply")
    expect result.exit_code == 0 and folder_lines(result) == ["removed\ta"]
    expect result.stderr.starts_with("buckets: couldn't sync ")
  })
}

test "the store's path may go through a folder that's removed, but the top stays" with scenarios {
  with_tool(() => {
    write_store(["old/0042.pdf"])
    result = run_command("refile store/old/.. . --apply --prune")
    expect result.exit_code == 0 and folder_lines(result) == ["removed\told"]
    expect io.list_names("store") == ["0042.pdf"]
  })
}

test "a store that can't be opened is reported as it is without --prune" with scenarios {
  command = "refile {each("missing", "store/0042.pdf", "store/0042.pdf/x", "store/locked")} ."
  option = each("", "--apply")
  with_tool(() => {
    write_store(["0042.pdf", "locked/"])
    file_details.chmod("store/locked", 0)
    result = run_command("{command} --prune {option}")
    expect result.exit_code == 2 and result == run_command(command)
  })
}

// A form's home is 1/1, 1/2, 2/1 or 2/2, and a folder's name is 1, 2 or 1-.
type Digit = Int where 1 <= it <= 2
type Way = List<Int> where it.size <= 4
type Thing = form(first: Digit, last: Digit) | other_file | nothing
type Things = List<(Way, Thing)> where it.size <= 8

// Returns the names in each folder.
fn listings() -> Map<Text, List<Text>> {
  store = io.Folder.open_to_read("store")
  var listed = Map<Text, List<Text>>()
  for folder in folders_in_store() { listed[folder] = store.list_names(folder) }
  listed
}

// Whether the folder held something before, and has only emptied folders in it afterward. `after`
// is from a refile without --prune.
fn is_emptied(path: Str, before: Map<Text, List<Text>>, after: Map<Text, List<Text>>) -> Bool {
  held = before.get(path) else return false
  not held.is_empty() and after[path].all(name => is_emptied("{path}/{name}", before, after))
}

test "in any tree, just the emptied folders go" (things: Things) with scenarios {
  var paths: List<Text> = ["Thumbs.db"]
  for at, (way, thing) in things {
    folder = way.map(step => "{["1", "2", "1-"][step.floor_mod(3)]}/").join("")
    match thing {
      :form(first, last) => paths.push("{folder}{first}{at}{last}.pdf")
      :other_file => paths.push("{folder}Thumbs.db")
      :nothing => paths.push("{folder}empty/")
    }
  }

  command = `refile store {first:1}/{last:1}`
  with_tool(() => {
    write_store(paths)
    before = listings()
    expect run_command("{command} --apply").exit_code == 0
    after = listings()
    emptied = before.keys()
      .filter(path => is_emptied(path, before, after))
      .sorted_by(path => -path.count("/"))

    remove_trees(["store"])
    write_store(paths)
    expect folder_lines(run_command("{command} --prune")) == emptied.map(path => "remove\t{path}")
    applied = run_command("{command} --prune --apply")
    expect applied.exit_code == 0
    expect folder_lines(applied) == emptied.map(path => "removed\t{path}")
    expect folders_in_store() == after.keys().filter(path => not emptied.has(path))
  })
}

// Lets another program meddle once a refile has emptied a/b, and then moved 0042.pdf. It has yet to
// move c/d/0043.pdf.
fn meddle_before_pruning(meddle: concurrent fn() fails io.Error) -> CommandResult {
  pause_after_move(
    "{flatten} --apply",
    "store/0042.pdf",
    () => {
      remove_trees(["store"])
      write_store(["a/b/0041.pdf", "x/0042.pdf", "c/d/0043.pdf"])
    },
    () => {
      let_disk_clock_tick()
      meddle()
    },
  )
}

test "a folder gets no line if another program fills it or takes it away" with scenarios {
  meddling = each("file", "folder", "removal", "file in its place")
  with_tool(() => {
    result = meddle_before_pruning(() => {
      if meddling is not "file" | "folder" { io.remove("store/a/b") }
      match meddling {
        "file" => {
          write_store(["a/b/Thumbs.db"])
          file_details.chmod("store/a", 0o555)
        }
        "folder" => write_store(["a/b/e/"])
        "file in its place" => write_store(["a/b"])
        else => {}
      }
    })

    expect folder_lines(result) == ["removed\tc/d", "removed\tc", "removed\tx"]
    expect result.exit_code == 0 and folders_in_store().has("a")
    expect io.exists("store/a/b") == (meddling != "removal")
  })
}

test "a folder isn't removed if another program empties it, or puts it in an emptied one's place"
    with scenarios {
  with_tool(() => {
    result = meddle_before_pruning(() => {
      io.remove("store/c/d/0043.pdf")
      io.remove("store/a/b")
      io.make_folders("store/a/b")
    })

    expect folder_lines(result)
      == ["kept\ta/b\tit may have changed since it was emptied", "removed\tx"]
    expect folders_in_store() == ["a", "a/b", "c", "c/d"]
  })
}

test "a link in an emptied folder's place is left alone, and stops the sync" with scenarios {
  with_tool(() => {
    result = meddle_before_pruning(() => {
      io.remove("store/a/b")
      file_details.make_symlink("../x", "store/a/b")
    })

    expect folder_lines(result)
      == ["c/d", "x"].map(folder => "kept\t{folder}\tthe moves couldn't be synced")
    expect result.exit_code == 3 and io.exists("store/a/b")
  })
}

const prune_nested = `refile store {last:2}/{first:2} old/{first:2} --apply --prune`

// Only old should go, since x has an empty folder, and a link leads through y.
fn write_store_to_prune() {
  remove_trees(["store"])
  write_store(["old/00/0041.pdf", "old/11/1141.pdf", "x/0042.pdf", "x/empty/", "y/0043.pdf"])
  file_details.make_symlink("y/../x", "store/link")
  io.sync_tree(".")
}

// Nothing is lost, each folder that's said to have gone has, and a rerun finishes the moves.
fn check_no_harm(result: CommandResult) {
  for line in folder_lines(result) {
    if line.strip_prefix("removed\t") is some(folder) { expect not folders_in_store().has(folder) }
  }

  expect run_command(prune_nested).exit_code == 0
  store = io.Folder.open_to_read("store")
  for path in ["41/00/0041.pdf", "41/11/1141.pdf", "42/00/0042.pdf", "43/00/0043.pdf"] {
    expect store.read_text(path) == "signed"
  }

  expect io.exists("store/link/empty")
}

test "wherever a pruning refile is killed or loses power, nothing is lost" with scenarios {
  set_time_limit(120s)
  power_cut: Int? = each(none, 0, 1, 2)
  with_tool(() => {
    interrupt_each_operation(
      prune_nested,
      write_store_to_prune,
      caller => sim.kill(caller),
      result => if power_cut is some(seed) {
        main_host().edit_disk(disk => disk.restart(seed))
        check_no_harm(CommandResult {})  // A folder may come back.
      } else {
        check_no_harm(result)
      },
    )
  })
}

test "wherever the disk fails, a pruning refile loses nothing, and says so or finishes"
    with scenarios {
  with_tool(() => {
    interrupt_each_operation(
      prune_nested,
      write_store_to_prune,
      _ => main_host().edit_disk(disk => { disk.failing_calls = [0] }),
      result => {
        main_host().edit_disk(disk => { disk.failing_calls = [] })
        if result.exit_code == 0 and not result.stdout.contains("kept\told") {
          expect not folders_in_store().has("old")
        }

        check_no_harm(result)
      },
    )
  })
}

test "two pruning refiles at once lose nothing" with scenarios {
  with_tool(() => {
    interrupt_each_operation(
      prune_nested,
      write_store_to_prune,
      _ => { expect run_command(prune_nested).exit_code == 0 },
      result => check_no_harm(result),
    )
  })
}

test "the removals outlast a power cut after the run" with scenarios {
  seed = each(0..8)
  with_tool(() => {
    write_store(["a/b/0041.pdf", "c/d/0042.pdf", "c/Thumbs.db"])
    io.sync_tree(".")
    expect run_command("{flatten} --apply").exit_code == 0
    main_host().edit_disk(disk => disk.restart(seed))
    expect folders_in_store() == ["c"]
  })
}
