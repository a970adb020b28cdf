// These tests restore a store from its backup while the real main is at work on it.
import file_details
import io
import sim
import tasks
import server/scenarios { CommandResult, run_command, write_file }
import ./main { run_during, with_tool }

fn clear(names: [Text]) {
  for name in names { io.Folder.open_to_edit(".").remove_tree(name) }
}

fn replace_folder(folder: Path, backup: Path) {
  io.rename(folder, "aside")
  io.rename(backup, folder)
}

// Only the first store has 0041.pdf, so a report shows which one it's about.
test "a copy isn't called harmless on the word of a backup that has taken its place"
    with scenarios {
  with_tool(() => {
    results = run_during(
      `survey d/s {last:2} old`,
      () => {
        clear(["d", "e", "aside"])
        for path in ["d/s/41/0041.pdf", "d/s/42/0042.pdf", "e/s/42/0042.pdf", "e/s/old/0042.pdf"] {
          write_file(path, "signed")
        }

        write_file("d/s/old/0042.pdf", "other")
      },
      () => replace_folder("d", "e"),
    )

    of_first = results.filter(result => result.stdout.contains("3 files\n"))
    for result in of_first {
      expect result.exit_code != 0 and not result.stdout.contains("\tharmless")
    }

    expect of_first.any(result => result.stderr == "buckets: /here/d/s changed during the run\n")
  })
}

// The store is a/b/s, and `store` is a link to it. Its backup has a lost form.
fn write_store_and_backup() {
  clear(["a", "backup", "aside", "store"])
  for path in ["a/b/s/42/0042.pdf", "a/b/s/old/0042.pdf", "backup/b/s/x/0043.pdf"] {
    write_file(path, "signed")
  }

  file_details.make_symlink("a/b/s", "store")
}

const backups_form_is_lost =
  "buckets: x/0043.pdf isn't at home, since the store changed during the run\n"

type Restore = the_store | its_parent | further_up | the_link | parent_and_back | further_and_back

fn Restore.happen(self) {
  match self {
    :the_store => replace_folder("a/b/s", "backup/b/s")
    :its_parent => replace_folder("a/b", "backup/b")
    :further_up => replace_folder("a", "backup")
    :the_link => {
      io.remove("store")
      file_details.make_symlink("backup/b/s", "store")
    }
    :parent_and_back => move_away_and_back("a/b")
    :further_and_back => move_away_and_back("a")
  }
}

fn move_away_and_back(folder: Path) {
  io.rename(folder, "aside")
  io.rename("aside", folder)
}

fn add_and_remove_file_in(folder: Path) {
  io.save("{folder}/note", "")
  io.remove("{folder}/note")
}

fn run_on_store(command: Str, change: concurrent fn() fails io.Error) -> List<CommandResult> {
  run_during(command, write_store_and_backup, () => {
    _ = tasks.sleep(10ms)  // The disk's clock has to tick.
    change()
  })
}

test "however the store is replaced while it's being read, the run is incomplete" with scenarios {
  command = "{each("survey", "trial", "refile")} store \{last:2} old"
  restore = each(Restore.all)
  with_tool(() => {
    // A run is reading for as long as it notices a new file.
    probes = run_on_store(command, () => add_and_remove_file_in("a/b/s"))
    expect probes.any(probe => probe.exit_code == 3)
    for at, result in run_on_store(command, () => restore.happen()) {
      if probes[at].exit_code == 3 {
        expect result.exit_code == 3 and result.stderr.contains("/b/s changed during the run\n")
      }
    }
  })
}

test "other work in the folders above the store doesn't disturb a run" with scenarios {
  command = "{each("survey", "refile --apply")} store \{last:2} old"
  sets_modes = each(true, false)
  with_tool(() => {
    results = run_on_store(command, () => {
      folders: List<Path> = ["a", "a/b"]
      for folder in folders {
        if sets_modes { file_details.chmod(folder, 0o711) } else { add_and_remove_file_in(folder) }
      }
    })

    for result in results { expect result.exit_code == 0 }
  })
}

// Runs a refile, and pauses it for `meanwhile` just after it has moved old/0041.pdf.
fn refile_around(
  command: Str,
  other: Str,
  meanwhile: concurrent fn() fails io.Error,
) -> CommandResult {
  var operation = 0
  loop {
    operation += 1
    write_store_and_backup()
    for path in ["old/0041.pdf", other] { write_file("a/b/s/{path}", "") }
    (result, some(has_meddled)) = sim.pause_at_file_operation(
      operation,
      1m,
      () => run_command(command),
      _ => {
        if not (io.exists("a/b/s/41/0041.pdf") catch e { panic("{e}") }) { return false }
        _ = tasks.sleep(10ms)
        expect meanwhile() succeeds
        true
      },
    ) else panic("0041.pdf never moved")

    if has_meddled { return result }
  }
}

test "a refile is incomplete if a folder above the store is replaced during its moves"
    with scenarios {
  command = "refile {each("store", "a/b/s")} \{last:2} old --apply {each("", "--prune")}"
  other = each("Thumbs.db", "old/7.pdf", "x/0044.pdf")  // It's ignored, held or moved.
  restore: Restore = each(:its_parent, :further_up, :parent_and_back)
  with_tool(() => {
    result = refile_around(command, other, () => restore.happen())
    expect result.exit_code == 3
    expect result.stdout.ends_with("\nINCOMPLETE: 1 place couldn't be examined\n")
    expect result.stderr.ends_with("buckets: /here/a/b/s changed during the run\n")
  })
}

test "a pruning refile isn't clean if the link that names the store is moved to a copy"
    with scenarios {
  with_tool(() => {
    result = refile_around(
      `refile store {last:2} --apply --prune`,
      "x/0044.pdf",
      () => Restore.the_link.happen(),
    )
    expect result.exit_code == 1 and result.stderr == backups_form_is_lost
  })
}
