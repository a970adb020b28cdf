// These tests run the real main on a simulated machine.
import file_details
import sim
import server/scenarios { CommandResult, main_host, run_command, write_file }
import ./contents
import ./helpers { keeping_time, let_disk_clock_tick, remove_trees, run_during, with_tool }
import ./model { Era, Eras, Folder, Model, Oddities, Scan, folder_for }

const usual_survey = `survey store {last:2} {first:2}/{first:3-4} .`

fn write_sample_store() {
  write_file("store/45/0012345-w4.pdf", "signed")
  write_file("store/00/12/0012345-w4.pdf", "signed")
  write_file("store/0012345-w4.pdf", "a draft")
  write_file("store/00/12/0012345-loan.pdf", "")
  write_file("store/scans/0012345-loan.pdf", "")
  write_file("store/77/10/0077100-w4.pdf", "")
  write_file("store/Thumbs.db", "")
}

test "a survey lists what isn't reachable, and sums up" with scenarios {
  stdout = """
    hidden\t00/12/0012345-w4.pdf\tharmless, same bytes as 45/0012345-w4.pdf
    hidden\t0012345-w4.pdf\tdiffers from 45/0012345-w4.pdf
    misplaced\t77/10/0077100-w4.pdf\tlost, the lookup finds no copy
    unrecognized\tThumbs.db\tno member number in its name
    misplaced\tscans/0012345-loan.pdf\tthe lookup finds 00/12/0012345-loan.pdf
    7 files
      2 reachable (1 by scheme 1, 1 by scheme 2, 0 by scheme 3)
      2 hidden (1 harmless, 1 different, 0 unchecked)
      2 misplaced (1 lost)
      1 unrecognized

    """
  with_tool(() => {
    write_sample_store()
    expect run_command(usual_survey) == CommandResult { exit_code: 1, stdout }
  })
}

test "harmless copies leave a store clean, if the naming options fit it" with scenarios {
  with_tool(() => {
    for path in ["store/42/M0042.pdf", "store/M0042.pdf"] { write_file(path, "signed") }
    result = run_command("{usual_survey} --all --prefix M --digits 4 --digits 7")
    expect result.exit_code == 0
    expect result.stdout.starts_with("reachable\t42/M0042.pdf\tfound by scheme 1\n")

    misread = run_command("{usual_survey} {each("", "--prefix M --digits 2")}")
    expect misread.exit_code == 1 and misread.stdout.contains("  2 unrecognized")
  })
}

test "a survey keeps each number's zeros in every scheme" with scenarios {
  stdout = """
    reachable\t004/0042-a\\x5cb.pdf\tfound by scheme 1
    hidden\t042/0042-a\\x5cb.pdf\tharmless, same bytes as 004/0042-a\\x5cb.pdf
    reachable\t042/042.pdf\tfound by scheme 1
    misplaced\t042/42.pdf\tthe lookup finds m42/42.pdf
    hidden\tm042/042.pdf\tdiffers from 042/042.pdf
    misplaced\tm42/0042.pdf\tlost, the lookup finds no copy
    reachable\tm42/42.pdf\tfound by scheme 2
    7 files
      3 reachable (2 by scheme 1, 1 by scheme 2, 0 by scheme 3)
      2 hidden (1 harmless, 1 different, 0 unchecked)
      2 misplaced (1 lost)
      0 unrecognized

    """
  with_tool(() => {
    for path in ["042/042.pdf", "042/42.pdf", "m42/0042.pdf", "m42/42.pdf"] {
      write_file("store/{path}", "a\n")
    }

    write_file("store/m042/042.pdf", "a")
    for folder in ["004", "042"] { write_file("store/{folder}/0042-a\\b.pdf", "") }
    expect run_command(`survey store {first:3} m{number} {last:3} --all`)
      == CommandResult { exit_code: 1, stdout }
  })
}

test "a survey says how long a number is, if only that is wrong" with scenarios {
  stdout = """
    unrecognized\t45/12345.pdf\tits number has 5 digits
    unrecognized\t7.pdf\tits number has 1 digit
    unrecognized\tThumbs.db\tno member number in its name
    4 files
      1 reachable (1 by scheme 1)
      0 hidden (0 harmless, 0 different, 0 unchecked)
      0 misplaced (0 lost)
      3 unrecognized

    """
  with_tool(() => {
    for path in ["store/45/12345.pdf", "store/45/0012345.pdf"] { write_file(path, "a\n") }
    write_file("store/7.pdf", "b\n")
    write_file("store/Thumbs.db", "")
    expect run_command(`survey store {last:2} --digits 7`) == CommandResult { exit_code: 1, stdout }
  })
}

test "digits are a number only if they follow the prefix" with scenarios {
  stdout = """
    unrecognized\t42/042.pdf\tno member number in its name
    unrecognized\t42/M.pdf\tno member number in its name
    unrecognized\t42/M00042-w4.pdf\tits number has 5 digits
    4 files
      1 reachable (1 by scheme 1)
      0 hidden (0 harmless, 0 different, 0 unchecked)
      0 misplaced (0 lost)
      3 unrecognized

    """
  with_tool(() => {
    for name in ["042.pdf", "M.pdf", "M00042-w4.pdf", "M0042.pdf"] {
      write_file("store/42/{name}", "a\n")
    }

    expect run_command(`survey store {last:2} --prefix M --digits 4 --digits 6`)
      == CommandResult { exit_code: 1, stdout }
  })
}

test "the reason for not recognizing a name is true of it" with scenarios {
  prefix = each("", "M", "1-")
  with_tool(() => {
    var expected = List<Text>()
    for count in 0..=9 {
      for ending in ["x", "-2019.pdf"] {
        name = "{prefix}{"0".repeat(count)}{ending}"
        write_file("store/{name}", "")
        reason = match count {
          0 => "no member number in its name"
          1 => "its number has 1 digit"
          4 | 7 => continue
          else => "its number has {count} digits"
        }

        expected.push("unrecognized\t{name}\t{reason}")
      }
    }

    option = if prefix.is_empty() { "" } else { "--prefix {prefix}" }
    lines = run_command("survey store . --digits 4 --digits 7 {option}").stdout.lines()
    expect lines.filter(line => line.has('\t')).join("\n") == expected.sorted().join("\n")
  })
}

test "a folder that can be searched but not read still hides later copies" with scenarios {
  with_tool(() => {
    for path in ["store/42/0042.pdf", "store/0042.pdf"] { write_file(path, "") }
    file_details.chmod("store/42/0042.pdf", 0)
    file_details.chmod("store/42", 0o111)
    result = run_command(usual_survey)
    expect result.exit_code == 3
    expect result.stdout.starts_with("hidden\t0042.pdf\tnot compared with 42/0042.pdf\n")
  })
}

test "a survey that's locked out of a folder says what it isn't sure of" with scenarios {
  with_tool(() => {
    for path in ["store/42/0042.pdf", "store/0042.pdf"] { write_file(path, "") }
    file_details.chmod("store/42", 0)
    result = run_command(usual_survey)
    expect result.exit_code == 3
    expect result.stdout.starts_with("reachable\t0042.pdf\tunsure: found by scheme 3\n")
    expect result.stdout.contains("\nINCOMPLETE")
    expect result.stderr.starts_with(
      "buckets: couldn't read \"/here/store/42\": access is denied\n"
    )
  })
}

test "a form isn't reachable for sure in a folder that can only be listed" with scenarios {
  with_tool(() => {
    write_file("store/42/0042.pdf", "signed")
    file_details.chmod("store/42", 0o444)
    result = run_command(usual_survey)
    expect result.exit_code == 3
    expect result.stdout.starts_with("misplaced\t42/0042.pdf\tunsure: lost")
    expect result.stderr.starts_with(
      "buckets: couldn't read \"/here/store/42\": access is denied\n"
    )
  })
}

test "the top is one place if the way to it is locked during a run, even if it changes too"
    with scenarios {
  changes_too = each(true, false)
  changed: Text = "buckets: /here/d/store changed during the run\n"
  locked: Text = "buckets: couldn't read \"/here/d/store/\": access is denied\n"
  with_tool(() => {
    io.make_folders("d/store")
    results = run_during(
      "trial d/store .",
      () => file_details.chmod("d", 0o755),
      () => {
        let_disk_clock_tick()
        if changes_too { file_details.chmod("d/store", 0o755) }
        file_details.chmod("d", 0)
      },
    )

    // The change shows only if it comes between taking the top's stamp and checking it.
    var warnings = results.filter(result => result.exit_code == 3).map(result => result.stderr)
    warnings.dedup()
    expect warnings == if changes_too { [locked, changed, locked] } else { [locked] }
  })
}

test "an unreadable first copy is reported once, and leaves the others unchecked" with scenarios {
  stdout = """
    hidden\t00/42/0042.pdf\tnot compared with 42/0042.pdf
    hidden\t0042.pdf\tnot compared with 42/0042.pdf
    3 files
      1 reachable (1 by scheme 1, 0 by scheme 2, 0 by scheme 3)
      2 hidden (0 harmless, 0 different, 2 unchecked)
      0 misplaced (0 lost)
      0 unrecognized
    INCOMPLETE: 1 place couldn't be examined

    """
  stderr = "buckets: couldn't read \"/here/store/42/0042.pdf\": access is denied\n"
  with_tool(() => {
    for folder in ["42/", "00/42/", ""] { write_file("store/{folder}0042.pdf", "signed") }
    file_details.chmod("store/42/0042.pdf", 0)
    expect run_command(usual_survey) == CommandResult { exit_code: 3, stdout, stderr }
  })
}

test "pipes and links in the store leave it clean, unless a link leads nowhere" with scenarios {
  stdout = """
    unrecognized\t0042.pdf\ta symbolic link
    unrecognized\t0043.pdf\ta pipe, a socket or a device
    unrecognized\tnull\ta symbolic link
    unrecognized\tpipe\ta symbolic link
    unrecognized\ttop\ta symbolic link
    6 files
      1 reachable (1 by scheme 1, 0 by scheme 2, 0 by scheme 3)
      0 hidden (0 harmless, 0 different, 0 unchecked)
      0 misplaced (0 lost)
      5 unrecognized

    """
  with_tool(() => {
    write_file("store/42/0042.pdf", "signed")
    file_details.make_symlink("42/0042.pdf", "store/0042.pdf")
    file_details.make_symlink("/dev/null", "store/null")
    file_details.make_symlink("0043.pdf", "store/pipe")
    file_details.make_symlink(".", "store/top")
    file_details.make_pipe("store/0043.pdf", 0o600)
    expect run_command(usual_survey) == CommandResult { stdout }

    target = each("gone", "broken", "top/broken", "0042.pdf/page", "a".repeat(300))
    file_details.make_symlink(system.any_path(target), "store/broken")
    result = run_command(each(usual_survey, "trial store ."))
    expect result.exit_code == 3
    expect result.stderr == "buckets: didn't survey broken, a link that leads nowhere\n"
    expect result.stdout.ends_with("\nINCOMPLETE: 1 place couldn't be examined\n")
  })
}

test "a survey is incomplete if an era's folder is a link to a missing disk" with scenarios {
  stdout = """
    hidden\t0042.pdf\tharmless, same bytes as 42/0042.pdf
    unrecognized\tnew\ta symbolic link that leads nowhere
    3 files
      1 reachable (0 by scheme 1, 1 by scheme 2, 0 by scheme 3)
      1 hidden (1 harmless, 0 different, 0 unchecked)
      0 misplaced (0 lost)
      1 unrecognized
    INCOMPLETE: 1 place couldn't be examined

    """
  stderr = "buckets: didn't survey new, a link that leads nowhere\n"
  with_tool(() => {
    for path in ["store/42/0042.pdf", "store/0042.pdf"] { write_file(path, "signed") }
    file_details.make_symlink("/mnt/scans/new", "store/new")
    expect run_command(`survey store new/{last:2} {last:2} .`)
      == CommandResult { exit_code: 3, stdout, stderr }
  })
}

test "a hidden copy isn't harmless if it's the only copy of another form" with scenarios {
  stdout = """
    hidden\t0042.pdf\tsame bytes as 42/0042.pdf, but a link with another name leads here
    unrecognized\t42/0042-w4.pdf\ta symbolic link
    3 files
      1 reachable (1 by scheme 1, 0 by scheme 2, 0 by scheme 3)
      1 hidden (0 harmless, 0 different, 0 unchecked, 1 linked)
      0 misplaced (0 lost)
      1 unrecognized

    """
  with_tool(() => {
    for path in ["store/42/0042.pdf", "store/0042.pdf"] { write_file(path, "signed") }
    file_details.make_symlink("../0042.pdf", "store/42/0042-w4.pdf")
    expect run_command(usual_survey) == CommandResult { exit_code: 1, stdout }
  })
}

test "a link that leaves the store or can't be followed makes a run incomplete" with scenarios {
  is_locked = each(true, false)
  stderr = if is_locked {
    "buckets: couldn't read \"/here/store/moved\": access is denied\n"
  } else {
    "buckets: didn't survey moved, a link out of the store to /here/archive/forms\n"
  }

  with_tool(() => {
    for path in ["store/0042.pdf", "archive/forms/0043.pdf"] { write_file(path, "") }
    file_details.make_symlink("../archive/forms", "store/moved")
    if is_locked { file_details.chmod("archive", 0) }
    result = run_command(each(usual_survey, "trial store ."))
    expect result.exit_code == 3 and result.stderr == stderr
    expect result.stdout.ends_with("\nINCOMPLETE: 1 place couldn't be examined\n")
  })
}

// The copies are never equal. But their first chunks match before the write and their last chunks
// match after it, so a comparison that overlooked the write would find no difference.
test "a copy that's written during the comparison isn't called harmless" with scenarios {
  middle = "-".repeat(contents.default_chunk_bytes)
  written = each("store/42/0042.pdf", "store/0042.pdf")
  new_text = each("B{middle}y", "")
  with_tool(() => {
    results = run_during(
      usual_survey,
      () => {
        for path in ["store/42/0042.pdf", "store/0042.pdf"] { write_file(path, "A{middle}y") }
        write_file(written, "A{middle}x")
      },
      () => write_file(written, new_text),
    )

    expect results.any(result => result.exit_code == 3)
    for result in results {
      if result.exit_code == 3 {
        expect result.stdout.starts_with("hidden\t0042.pdf\tnot compared with 42/0042.pdf\n")
        expect result.stderr.starts_with("buckets: couldn't read \"/here/{written}\"")
      } else {
        expect result.exit_code == 1
        expect result.stdout.starts_with("hidden\t0042.pdf\tdiffers from 42/0042.pdf\n")
      }
    }
  })
}

test "a write during the comparison is noticed though it puts the file's time back" with scenarios {
  middle = "-".repeat(contents.default_chunk_bytes)
  with_tool(() => {
    results = run_during(
      usual_survey,
      () => {
        write_file("store/42/0042.pdf", "A{middle}y")
        write_file("store/0042.pdf", "A{middle}x")
      },
      () => keeping_time("store/0042.pdf", () => write_file("store/0042.pdf", "B{middle}y")),
    )

    for result in results { expect result.exit_code is 1 | 3 }
    expect results.any(result => result.exit_code == 3)
  })
}

test "whatever is written to a copy, its verdict was true before the write or after it"
    with scenarios {
  middle = "-".repeat(contents.default_chunk_bytes)
  same = "A{middle}y"
  texts = [same, "A{middle}x", "B{middle}y"]
  (old_text, new_text) = (each(texts), each(texts))
  written: Path = if each(true, false) { "store/42/0042.pdf" } else { "store/0042.pdf" }
  keeps_time = each(true, false)
  with_tool(() => {
    results = run_during(
      usual_survey,
      () => {
        for path in ["store/42/0042.pdf", "store/0042.pdf"] { write_file(path, same) }
        write_file(written.display(), old_text)
      },
      () => if keeps_time {
        keeping_time(written, () => write_file(written.display(), new_text))
      } else {
        write_file(written.display(), new_text)
      },
    )

    for result in results {
      if result.stdout.contains("\tharmless") { expect old_text == same or new_text == same }
      if result.stdout.contains("\tdiffers") { expect old_text != same or new_text != same }
    }
  })
}

fn point_link_at(target: Path) {
  io.remove("store/42")
  file_details.make_symlink(target, "store/42")
}

test "a link that's changed during a survey doesn't make two copies reachable" with scenarios {
  with_tool(() => {
    write_file("store/a/0042.pdf", "signed")
    write_file("store/b/0042.pdf", "a draft")
    for result in run_during(usual_survey, () => point_link_at("a"), () => point_link_at("b")) {
      expect result.stdout.contains("  1 reachable")
      expect (result.exit_code, result.stderr) is (1, "")
        | (3, "buckets: /here/store changed during the run\n")
    }
  })
}

test "a copy isn't compared with itself if a link to it replaces the first" with scenarios {
  (link, target): (Path, Path) = if each(true, false) {
    ("store/42/0042.pdf", "../0042.pdf")
  } else {
    ("store/42", ".")
  }

  with_tool(() => {
    results = run_during(
      usual_survey,
      () => {
        io.remove_tree("store")
        write_file("store/42/0042.pdf", "a draft")
        write_file("store/0042.pdf", "signed")
      },
      () => {
        io.remove_tree(link)
        file_details.make_symlink(target, link)
      },
    )

    for result in results { expect not result.stdout.contains("\tharmless") }
    expect results.any(result => result.stdout.contains("\tnot compared with 42/0042.pdf"))
  })
}

test "a run that misses a form because it's moved is incomplete" with scenarios {
  command = each(`survey store {last:2}`, `trial store {last:2}`)
  with_tool(() => {
    results = run_during(
      command,
      () => {
        io.remove_tree("store")
        for path in ["00/0000100.pdf", "42/0000042.pdf", "99/0500042.pdf"] {
          write_file("store/{path}", "")
        }
      },
      () => io.rename("store/99/0500042.pdf", "store/00/0500042.pdf"),
    )

    misses = results.filter(result => result.stdout.contains("2 files\n"))
    expect not misses.is_empty()
    for result in misses {
      expect result.exit_code == 3
      expect result.stderr.starts_with("buckets: /here/store/00 changed during the run\n")
    }

    expect misses[0].stdout.ends_with("\nINCOMPLETE: 1 place couldn't be examined\n")
  })
}

// A move from or to `away` adds or removes an entry, and one within a folder renames it.
test "whatever is moved, a run is true of one moment, or names the folders once each"
    with scenarios {
  command = each(usual_survey, `trial store {last:2}`)
  folders = ["away/", "store/", "store/00/43/", "store/99/"]
  (source, destination) = (each(folders), each(folders))
  (from, to) = ("{source}0043", "{destination}0043-w4")
  form = each(from, "{from}/0043.pdf")
  changed = [source, destination, from].map(folder => "/here/{folder.trim_suffix("/")}")
  with_tool(() => {
    write_store_with(form)
    before = run_command(command)
    move_keeping_times(from, to)
    after = run_command(command)
    expect before.exit_code is 0 | 1 and after.exit_code is 0 | 1

    results = run_during(command, () => write_store_with(form), () => move_keeping_times(from, to))
    for result in results {
      if result == before or result == after { continue }

      named = Set.of(changed.filter(folder => {
        result.stderr.contains("buckets: {folder} changed during the run\n")
      }))

      places = named.size.with_noun("place", "places")
      expect result.exit_code == 3
      expect result.stderr.lines().size == named.size
      expect result.stdout.ends_with("\nINCOMPLETE: {places} couldn't be examined\n")
    }

    expect results.any(result => result.exit_code == 3)
      == (source != "away/" or destination != "away/")
  })
}

fn write_store_with(form: Str) {
  remove_trees(["away", "store"])
  here = io.Folder.open_to_edit(".")
  for folder in ["away", "store/00/43", "store/99"] { here.make_folders(folder) }
  write_file(form, "")
}

fn move_keeping_times(from: Str, to: Str) {
  let_disk_clock_tick()
  keeping_time(system.any_path(from.cut_last('/').0), () => {
    keeping_time(system.any_path(to.cut_last('/').0), () => {
      io.Folder.open_to_edit(".").rename(from, to)
    })
  })
}

// The write to the copy only shows which runs had a comparison still to finish.
test "a change to a folder counts until the last copy has been compared" with scenarios {
  stdout = """
    hidden\t0042.pdf\tdiffers from 42/0042.pdf
    2 files
      1 reachable (1 by scheme 1, 0 by scheme 2, 0 by scheme 3)
      1 hidden (0 harmless, 1 different, 0 unchecked)
      0 misplaced (0 lost)
      0 unrecognized
    INCOMPLETE: 2 places couldn't be examined

    """
  stderr = """
    buckets: /here/store changed during the run
    buckets: /here/store/42 changed during the run

    """
  with_tool(() => {
    results = run_during(
      usual_survey,
      () => {
        for path in ["store/42/0042.pdf", "store/0042.pdf"] { write_file(path, "signed") }
      },
      () => {
        write_file("store/0042.pdf", "a draft")
        write_file("store/0043.pdf", "")
        io.rename("store/0043.pdf", "store/42/0043.pdf")
        io.remove("store/42/0043.pdf")
      },
    )

    expect results.has(CommandResult { exit_code: 3, stdout, stderr })
    interrupted = results.filter(result => result.stdout.contains("\tnot compared"))
    expect not interrupted.is_empty()
    for result in interrupted { expect result.stderr.ends_with(stderr) }
  })
}

test "a trial reports on each scheme, and on forms that it has no folder for" with scenarios {
  stdout = """
    4 forms of 3 members, among 8 files

    scheme \{last:2}
      4 forms in 2 folders
      forms per folder: fewest 1, median 2, mean 2.0, most 3
      most forms: 45 (3), 00 (1)
      most subfolders: . (2)

    scheme \{first:2}/\{first:3-4}
      3 forms in 2 folders
      no folder for 1 form: the number is too short
      forms per folder: fewest 1, median 1.5, mean 1.5, most 2
      most forms: 00/12 (2), 00/77 (1)
      most subfolders: 00 (2), . (1)

    """
  with_tool(() => {
    write_sample_store()
    write_file("store/045.pdf", "")
    expect run_command(`trial store {last:2} {first:2}/{first:3-4}`)
      == CommandResult { exit_code: 1, stdout }

    result = run_command(`trial store {last:2} --top 1`)
    expect result.exit_code == 0 and result.stdout.contains("most forms: 45 (3)\n")
  })
}

test "a trial counts only the forms that fit the naming options" with scenarios {
  with_tool(() => {
    for name in ["M0042.pdf", "M42.pdf", "0043.pdf"] { write_file("store/{name}", "") }
    result = run_command(`trial store {number} --prefix M --digits 4`)
    expect result.stdout.starts_with("1 form of 1 member, among 3 files\n")
    expect result.stdout.contains("most forms: 0042 (1)\n")
  })
}

test "a trial counts a form once, and tells members apart by their zeros" with scenarios {
  stdout = """
    6 forms of 5 members, among 8 files

    scheme \{last:2}
      6 forms in 3 folders
      forms per folder: fewest 1, median 1, mean 2.0, most 4
      most forms: 45 (4), 00 (1)
      most subfolders: . (3)

    scheme \{first:2}/\{first:3-4}
      4 forms in 3 folders
      no folder for 2 forms: the number is too short
      forms per folder: fewest 1, median 1, mean 1.3, most 2
      most forms: 00/12 (2), 00/77 (1)
      most subfolders: . (2), 00 (2)

    scheme \{number}
      6 forms in 5 folders
      forms per folder: fewest 1, median 1, mean 1.2, most 2
      most forms: 0012345 (2), 0077100 (1)
      most subfolders: . (5)

    """
  with_tool(() => {
    for path in ["45/0012345-w4", "0012345-loan", "x/0077100", "045", "45", "1200007"] {
      write_file("store/{path}.pdf", "a\n")
    }

    write_file("store/old/0012345-w4.pdf", "b\n")
    write_file("store/Thumbs.db", "")
    expect run_command(`trial store {last:2} {first:2}/{first:3-4} {number} --top 2`)
      == CommandResult { exit_code: 1, stdout }
  })
}

test "a trial leaves out the lines that a scheme has nothing for" with scenarios {
  stdout = """
    3 forms of 2 members, among 5 files

    scheme .
      3 forms in 1 folder
      forms per folder: fewest 3, median 3, mean 3.0, most 3
      most forms: . (3)

    scheme m\{last:3-4}
      3 forms in 2 folders
      forms per folder: fewest 1, median 1.5, mean 1.5, most 2
      most forms: m00 (2), m11 (1)
      most subfolders: . (2)

    scheme \{first:9}
      0 forms in 0 folders
      no folder for 3 forms: the number is too short

    """
  with_tool(() => {
    for path in ["M0042.pdf", "x/M0042-w4.pdf", ".t/M1142.pdf", "M42.pdf", "0043.pdf"] {
      write_file("store/{path}", "a\n")
    }

    expect run_command(`trial store . m{last:3-4} {first:9} --prefix M --digits 4`)
      == CommandResult { exit_code: 1, stdout }
  })
}

test "a trial tells an empty store from one that it can't read" with scenarios {
  stdout = "0 forms of 0 members, among 0 files\n\nscheme .\n  0 forms in 0 folders\n"
  with_tool(() => {
    io.make_folders("store/42")
    expect run_command("trial store .") == CommandResult { stdout }

    file_details.chmod("store/42", 0)
    expect run_command("trial store .") == CommandResult {
      exit_code: 3,
      stdout: "{stdout}INCOMPLETE: 1 place couldn't be examined\n",
      stderr: "buckets: couldn't read \"/here/store/42\": access is denied\n",
    }
  })
}

test "every copy is listed if two forms' names differ only in case" with scenarios {
  stdout = """
    hidden\t0042.pdf\tharmless, same bytes as old/0042.pdf; another form's name differs only in case
    reachable\t42/0042.PDF\tfound by scheme 1; another form's name differs only in case
    reachable\told/0042.pdf\tfound by scheme 2; another form's name differs only in case
    3 files
      2 reachable (1 by scheme 1, 1 by scheme 2, 0 by scheme 3)
      1 hidden (1 harmless, 0 different, 0 unchecked)
      0 misplaced (0 lost)
      0 unrecognized

    """
  with_tool(() => {
    write_file("store/42/0042.PDF", "new\n")
    write_file("store/old/0042.pdf", "signed\n")
    write_file("store/0042.pdf", "signed\n")
    expect run_command(`survey store {last:2} old .`) == CommandResult { exit_code: 1, stdout }
  })
}

test "a misplaced form's name counts too, and --all lists each copy once" with scenarios {
  stdout = """
    reachable\t42/0042-enrol.pdf\tfound by scheme 1
    reachable\t42/0042-w4.pdf\tfound by scheme 1; another form's name differs only in case
    misplaced\t77/0042-W4.pdf\tlost, the lookup finds no copy; another form's name differs only in case
    3 files
      2 reachable (2 by scheme 1)
      0 hidden (0 harmless, 0 different, 0 unchecked)
      1 misplaced (1 lost)
      0 unrecognized

    """
  with_tool(() => {
    write_file("store/42/0042-w4.pdf", "a\n")
    write_file("store/42/0042-enrol.pdf", "b\n")
    write_file("store/77/0042-W4.pdf", "a\n")
    expect run_command(`survey store {last:2} --all`) == CommandResult { exit_code: 1, stdout }
  })
}

test "only the letters A to Z have a case, and a number's zeros still count" with scenarios {
  stdout = """
    4 files
      4 reachable (4 by scheme 1)
      0 hidden (0 harmless, 0 different, 0 unchecked)
      0 misplaced (0 lost)
      0 unrecognized

    """
  with_tool(() => {
    write_file("store/42/0042-é.pdf", "a\n")
    write_file("store/42/0042-É.pdf", "b\n")
    write_file("store/42/0042.pdf", "c\n")
    write_file("store/42/042.PDF", "d\n")
    expect run_command(`survey store {last:2}`) == CommandResult { stdout }
  })
}

test "the case of unrecognized files' names doesn't matter" with scenarios {
  stdout = """
    unrecognized\t42/m0042.pdf\tno member number in its name
    unrecognized\tThumbs.db\tno member number in its name
    unrecognized\tthumbs.db\tno member number in its name
    4 files
      1 reachable (1 by scheme 1)
      0 hidden (0 harmless, 0 different, 0 unchecked)
      0 misplaced (0 lost)
      3 unrecognized

    """
  with_tool(() => {
    write_file("store/42/M0042.pdf", "a\n")
    write_file("store/42/m0042.pdf", "b\n")
    write_file("store/Thumbs.db", "")
    write_file("store/thumbs.db", "")
    expect run_command(`survey store {last:2} --prefix M`) == CommandResult { exit_code: 1, stdout }
  })
}

test "the case of folders' names doesn't matter" with scenarios {
  stdout = """
    hidden\tnew/0042.pdf\tharmless, same bytes as New/0042.pdf
    2 files
      1 reachable (1 by scheme 1, 0 by scheme 2)
      1 hidden (1 harmless, 0 different, 0 unchecked)
      0 misplaced (0 lost)
      0 unrecognized

    """
  with_tool(() => {
    write_file("store/New/0042.pdf", "a\n")
    write_file("store/new/0042.pdf", "a\n")
    expect run_command(`survey store New new`) == CommandResult { stdout }
  })
}

test "a trial counts names that differ only in case as two forms" with scenarios {
  stdout = """
    2 forms of 1 member, among 2 files

    scheme \{last:2}
      2 forms in 1 folder
      forms per folder: fewest 2, median 2, mean 2.0, most 2
      most forms: 42 (2)
      most subfolders: . (1)

    """
  with_tool(() => {
    write_file("store/42/0042.PDF", "a\n")
    write_file("store/old/0042.pdf", "b\n")
    expect run_command(`trial store {last:2}`) == CommandResult { stdout }
  })
}

test "an incomplete survey still lists names that differ only in case" with scenarios {
  with_tool(() => {
    for path in ["store/42/0042.PDF", "store/0042.pdf"] { write_file(path, "") }
    file_details.make_symlink("gone", "store/new")
    result = run_command(usual_survey)
    expect result.exit_code == 3 and result.stdout.count("differs only in case\n") == 2
  })
}

// Names that differ only in case are in the same group.
table Spelling | file_name: Str | group: Int {
  lower        | "07-az.pdf"    | 1
  upper        | "07-AZ.PDF"    | 1
  mixed        | "07-aZ.pdf"    | 1
  other_lower  | "007-az.pdf"   | 2
  other_mixed  | "007-Az.pdf"   | 2
  lower_accent | "07-é.pdf"     | 3
  upper_accent | "07-É.pdf"     | 4
}

test "a survey flags just the copies of forms whose names differ only in case" (
  drawn: List<(Folder, Spelling)>,
  lists_all: Bool,
) with scenarios {
  files = Set.of(drawn).keys().filter(((folder, _)) => folder != :outside)
  expected = files
    .filter(((_, one)) => files.any(((_, other)) => one != other and one.group == other.group))
    .map(((folder, spelling)) => "{folder.prefix}{spelling.file_name}")
  with_tool(() => {
    for (folder, spelling) in files { write_file("store/{folder.prefix}{spelling.file_name}", "") }

    // These aren't forms, whatever their names.
    io.make_folders("store")
    file_details.make_pipe("store/07-az.Pdf", 0o600)
    file_details.make_symlink("07-az.Pdf", "store/007-az.Pdf")

    // Every folder is searched and all copies are equal, so nothing else needs attention.
    result =
      run_command("survey store . 7 07 0007 00/07 .old {if lists_all { "--all" } else { "" }}")
    flagged = result.stdout.lines()
      .filter(line => line.ends_with("; another form's name differs only in case"))
      .filter_map(line => line.split('\t').get(1))
    expect flagged.sorted().join(" ") == expected.sorted().join(" ")
    expect result.exit_code == if expected.is_empty() { 0 } else { 1 }
  })
}

test "a run that can't start exits with 2" with scenarios {
  with_tool(() => {
    write_file("file", "")
    expect run_command("survey gone .")
      == CommandResult { exit_code: 2, stderr: "buckets: \"gone\": no such file or folder\n" }
    expect run_command(`survey . {last:2`) == CommandResult {
      exit_code: 2,
      stderr: "buckets: in the scheme \"\{last:2\", a brace isn't paired\n",
    }

    for arguments in ["", "survey .", "survey file .", "survey . . --digits 0"] {
      expect run_command(arguments).exit_code == 2
    }
  })
}

fn survey_by(eras: [Era]) -> CommandResult {
  run_command("survey store --all {eras.map(era => era.source).join(" ")}")
}

// Each is named once and is one place, however many lookups go through it.
fn check_broken_links(disk: Model, result: CommandResult) {
  warnings = result.stderr.lines()
  expected =
    disk.broken_links().map(link => "buckets: didn't survey {link}, a link that leads nowhere")
  expect warnings.filter(line => not line.contains("a link out of the store")).sorted().join("\n")
    == expected.sorted().join("\n")
  expect warnings.is_empty() or result.stdout.contains("\nINCOMPLETE: {warnings.size} place")
}

fn check_survey(disk: Model, eras: [Era]) {
  expected = disk.survey(eras)
  text = expected.join("\n")
  by_scheme =
    List.filled_by(eras.size, at => "{text.count("by scheme {at + 1}")} by scheme {at + 1}")
  linked = if text.contains("leads here") { ", {text.count("leads here")} linked" } else { "" }
  summary = """
    {expected.size.with_noun("file", "files")}
      {text.count("reachable")} reachable ({by_scheme.join(", ")})
      {text.count("hidden")} hidden ({text.count("harmless")} harmless, {text.count("differs")} different, 0 unchecked{linked})
      {text.count("misplaced")} misplaced ({text.count("lost")} lost)
      {text.count("unrecognized")} unrecognized
    """
  is_clean = not text.contains("misplaced") and not text.contains("differs") and linked.is_empty()
  with_tool(() => {
    disk.write_to_disk()
    result = survey_by(eras)
    lines = result.stdout.lines()
    expect lines.filter(line => line.has('\t')).sorted().join("\n") == text
    expect lines[expected.size..].first_items(5).join("\n") == summary
    expect result.exit_code == if not disk.is_complete() { 3 } else if is_clean { 0 } else { 1 }
    check_broken_links(disk, result)
  })
}

test "a survey matches a simple model" (scans: List<Scan>) with scenarios {
  check_survey(Model(scans, []), [:last_two, :first_four, :flat])
}

test "a survey matches the model with links, and schemes in any order" (
  scans: List<Scan>,
  oddities: Oddities,
  eras: Eras,
) with scenarios {
  check_survey(Model(scans, oddities), eras)
}

fn check_removal_of_harmless_copies(disk: Model, eras: [Era]) {
  // A survey doesn't see the links in a folder outside the store, and says that it's incomplete.
  if disk.has_link_out() { return }

  with_tool(() => {
    disk.write_to_disk()
    var cleared = copy disk
    for line in survey_by(eras).stdout.lines() {
      [_, path, reason] = line.split('\t').list() else continue
      if reason.starts_with("harmless") { cleared.remove(path) }
    }

    expect cleared.served(eras) == disk.served(eras)
  })
}

test "removing the harmless copies changes nothing that the desk gets" (
  scans: List<Scan>,
  oddities: Oddities,
  eras: Eras,
) with scenarios {
  check_removal_of_harmless_copies(Model(scans, oddities), eras)
}

// A generated store seldom has a link to one of two equal copies.
test "a full store is surveyed rightly, wherever a link in it leads" with scenarios {
  places = model.all_places()
  scans = places.map(place => Scan { place, is_signed: true })
  disk = Model(scans, [:link_to_any_form(each(places), each(places))])
  eras: List<Era> = [:last_two, :first_four, :flat]
  if each(true, false) {
    check_removal_of_harmless_copies(disk, eras)
  } else {
    check_survey(disk, eras)
  }
}

test "a trial matches the model" (scans: List<Scan>, oddities: Oddities, era: Era) with scenarios {
  disk = Model(scans, oddities)
  forms = disk.forms()
  members = Set.of(forms.map(form => form.number)).size.with_noun("member", "members")
  folders = forms.map(form => folder_for(era, form))
  expected = Folder.all.filter(folder => folders.has(folder)).map(folder => {
    name = if folder == :top { "." } else { folder.prefix.trim_suffix("/") }
    "{name} ({folders.count(other => other == folder)})"
  })

  with_tool(() => {
    disk.write_to_disk()
    result = run_command("trial store {era.source} --top 9")
    lines = result.stdout.lines()
    expect lines[0].starts_with("{forms.size.with_noun("form", "forms")} of {members},")
    listed = lines.filter_map(line => line.strip_prefix("  most forms: "))
    expect listed.flat_map(line => line.split_text(", ").list()).sorted().join(", ")
      == expected.sorted().join(", ")
    expect result.exit_code
      == if not disk.is_complete() { 3 } else if folders.has(none) { 1 } else { 0 }
    check_broken_links(disk, result)
  })
}

test "a failing disk never changes a report without saying so" (
  scans: List<Scan>,
  oddities: Oddities,
  eras: Eras,
) with scenarios {
  with_tool(() => {
    Model(scans, oddities).write_to_disk()
    truth = survey_by(eras)
    calls_before_failure = Sim.below(140)
    main_host().edit_disk(disk => { disk.failing_calls = [calls_before_failure] })
    result = survey_by(eras)
    expect result == truth or (result.exit_code is 2 | 3 and not result.stderr.is_empty())
  })
}

test "whatever a folder's mode, a sure line is true, and the lookup gets to a reachable file" (
  scans: List<Scan>,
  eras: Eras,
  locked: Folder,
) with scenarios {
  disk = Model(scans, [])
  truth = disk.survey(eras)
  with_tool(() => {
    disk.write_to_disk()
    locked.set_mode(each(0o000, 0o111, 0o444, 0o555))
    for line in survey_by(eras).stdout.lines() {
      [class, path, reason] = line.split('\t').list() else continue
      if reason.starts_with("unsure") or reason.starts_with("not compared") { continue }
      expect truth.has(line)
      if class == "reachable" { expect io.exists(system.any_path("store/{path}")) }
    }
  })
}
