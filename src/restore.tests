// These tests restore a store from its backup while the real main is at work on it.
import file_details
import io
import server/scenarios { CommandResult, run_command, write_file }
import ./helpers { let_disk_clock_tick, pause_after_move, remove_trees, run_during, with_tool }

fn replace_folder(folder: Path, backup: Path) {
  io.rename(folder, "aside")
  io.rename(backup, folder)
}

// Only the first store has 0041.pdf, so a report shows which one it's about.
test "a copy isn't called harmless on the word of a backup that has taken its place"
    with scenarios {
  with_tool(() => {
    results = run_during(
      `survey d/s {last:2} old`,
      () => {
        remove_trees(["d", "e", "aside"])
        for path in ["d/s/41/0041.pdf", "d/s/42/0042.pdf", "e/s/42/0042.pdf", "e/s/old/0042.pdf"] {
          write_file(path, "signed")
        }

        write_file("d/s/old/0042.pdf", "other")
      },
      () => replace_folder("d", "e"),
    )

    of_first = results.filter(result => result.stdout.contains("3 files\n"))
    for result in of_first {
      expect result.exit_code != 0 and not result.stdout.contains("\tharmless")
    }

    expect of_first.any(result => result.stderr == "buckets: /here/d/s changed during the run\n")
  })
}

// The store is a/b/s, and `store` is a link to it. Its backup has a lost form.
fn write_store_and_backup(other_files: [Text]) {
  remove_trees(["a", "backup", "aside", "store"])
  for path in ["a/b/s/42/0042.pdf", "a/b/s/old/0042.pdf", "backup/b/s/x/0043.pdf"] {
    write_file(path, "signed")
  }

  for path in other_files { write_file("a/b/s/{path}", "") }
  file_details.make_symlink("a/b/s", "store")
}

const backups_form_is_lost =
  "buckets: x/0043.pdf isn't at home, since the store changed during the run\n"

type Restore = the_store | its_parent | further_up | the_link | parent_and_back | further_and_back

fn Restore.happen(self) {
  match self {
    :the_store => replace_folder("a/b/s", "backup/b/s")
    :its_parent => replace_folder("a/b", "backup/b")
    :further_up => replace_folder("a", "backup")
    :the_link => {
      io.remove("store")
      file_details.make_symlink("backup/b/s", "store")
    }
    :parent_and_back => move_away_and_back("a/b")
    :further_and_back => move_away_and_back("a")
  }
}

fn move_away_and_back(folder: Path) {
  io.rename(folder, "aside")
  io.rename("aside", folder)
}

fn add_and_remove_file_in(folder: Path) {
  io.save("{folder}/note", "")
  io.remove("{folder}/note")
}

fn run_on_store(
  command: Str,
  change: concurrent fn() fails io.Error,
  other_files: [Text] = [],
) -> List<CommandResult> {
  run_during(
    command,
    () => write_store_and_backup(other_files),
    () => {
      let_disk_clock_tick()
      change()
    },
  )
}

test "however the store is replaced while it's being read, the run is incomplete" with scenarios {
  command = "{each("survey", "trial", "refile")} store \{last:2} old"
  restore = each(Restore.all)
  with_tool(() => {
    // A run is reading for as long as it notices a new file.
    probes = run_on_store(command, () => add_and_remove_file_in("a/b/s"))
    expect probes.any(probe => probe.exit_code == 3)
    for at, result in run_on_store(command, () => restore.happen()) {
      if probes[at].exit_code == 3 {
        expect result.exit_code == 3 and result.stderr.contains("/b/s changed during the run\n")
      }
    }
  })
}

test "other work in the folders above the store doesn't disturb a run" with scenarios {
  command = "{each("survey", "refile --apply")} store \{last:2} old"
  sets_modes = each(true, false)
  with_tool(() => {
    results = run_on_store(command, () => {
      folders: List<Path> = ["a", "a/b"]
      for folder in folders {
        if sets_modes { file_details.chmod(folder, 0o711) } else { add_and_remove_file_in(folder) }
      }
    })

    for result in results { expect result.exit_code == 0 }
  })
}

// Refiles a store that has the file `other` too, and meddles just after old/0041.pdf has moved.
fn meddle_with_refile(
  command: Str,
  other: Str,
  meddle: concurrent fn() fails io.Error,
) -> CommandResult {
  pause_after_move(
    command,
    "a/b/s/41/0041.pdf",
    () => write_store_and_backup(["old/0041.pdf", other]),
    () => {
      let_disk_clock_tick()
      meddle()
    },
  )
}

test "a refile is incomplete if a folder above the store is replaced during its moves"
    with scenarios {
  set_time_limit(120s)
  command = "refile {each("store", "a/b/s")} \{last:2} old --apply {each("", "--prune")}"
  other = each("Thumbs.db", "old/7.pdf", "x/0044.pdf")  // It's ignored, held or moved.
  restore: Restore = each(:its_parent, :further_up, :parent_and_back)
  with_tool(() => {
    result = meddle_with_refile(command, other, () => restore.happen())
    expect result.exit_code == 3
    expect result.stdout.ends_with("\nINCOMPLETE: 1 place couldn't be examined\n")
    expect result.stderr.ends_with("buckets: /here/a/b/s changed during the run\n")
  })
}

test "a pruning refile isn't clean if the link that names the store is moved to a copy"
    with scenarios {
  with_tool(() => {
    result = meddle_with_refile(
      `refile store {last:2} --apply --prune`,
      "x/0044.pdf",
      () => Restore.the_link.happen(),
    )
    expect result.exit_code == 1 and result.stderr == backups_form_is_lost
  })
}

// Each of these leads to the store. The last two go through y, which --prune removes.
const ways_in: List<Text> = ["store", "/here/store/", "store/y/..", "into_y/.."]

test "however the store is named, a refile judges the one that has taken its place" with scenarios {
  command = "refile {each(ways_in)} \{last:2} --apply {each("", "--prune")}"
  restore: Restore = each(:the_store, :the_link)
  with_tool(() => {
    file_details.make_symlink("store/y", "into_y")
    expect meddle_with_refile(command, "y/0044.pdf", () => {}).exit_code == 0
    result = meddle_with_refile(command, "y/0044.pdf", () => restore.happen())
    expect result.exit_code == 1 and result.stderr == backups_form_is_lost
  })
}

test "a refile fails if the store's path leads nowhere after its moves" with scenarios {
  command = "refile store \{last:2} --apply {each("", "--prune")}"
  with_tool(() => {
    gone = meddle_with_refile(command, "y/0044.pdf", () => io.remove("store"))
    expect gone.exit_code == 2 and gone.stderr == "buckets: \"store\": no such file or folder\n"

    looping = meddle_with_refile(command, "y/0044.pdf", () => {
      io.remove("store")
      file_details.make_symlink("store", "store")
    })

    expect looping.exit_code == 2
  })
}

test "whenever the store is replaced, up to the end of the second look, a refile isn't clean"
    with scenarios {
  set_time_limit(120s)
  command = "refile {each("store", "store/y/.. --prune")} \{last:2} --apply"
  restore: Restore = each(:the_store, :its_parent, :the_link)
  with_tool(() => {
    probes = run_on_store(command, () => add_and_remove_file_in("a/b/s"), ["y/0044.pdf"])
    last = probes.find_last_where(probe => probe.exit_code == 3) else panic("none was noticed")
    results = run_on_store(command, () => restore.happen(), ["y/0044.pdf"])

    // If it's replaced before the scan, the backup is the one that's refiled.
    for result in results[..=last] {
      expect result.exit_code != 0 or result.stdout.starts_with("moved\tx/0043.pdf")
    }
  })
}
