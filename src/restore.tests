// These tests restore a store from its backup while the real main is at work on it.
import io
import server/scenarios { write_file }
import ./main { run_during, with_tool }

fn clear(names: [Text]) {
  for name in names { io.Folder.open_to_edit(".").remove_tree(name) }
}

fn replace_folder(folder: Path, backup: Path) {
  io.rename(folder, "aside")
  io.rename(backup, folder)
}

// Only the first store has 0041.pdf, so a report shows which one it's about.
test "a copy isn't called harmless on the word of a backup that has taken its place"
    with scenarios {
  with_tool(() => {
    results = run_during(
      `survey d/s {last:2} old`,
      () => {
        clear(["d", "e", "aside"])
        for path in ["d/s/41/0041.pdf", "d/s/42/0042.pdf", "e/s/42/0042.pdf", "e/s/old/0042.pdf"] {
          write_file(path, "signed")
        }

        write_file("d/s/old/0042.pdf", "other")
      },
      () => replace_folder("d", "e"),
    )

    of_first = results.filter(result => result.stdout.contains("3 files\n"))
    for result in of_first {
      expect result.exit_code != 0 and not result.stdout.contains("\tharmless")
    }

    expect of_first.any(result => result.stderr == "buckets: /here/d/s changed during the run\n")
  })
}
