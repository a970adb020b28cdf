// These tests run the real `refile` on a simulated machine.
import file_details
import io
import sim
import system
import server/scenarios { CommandResult, main_host, read_file, run_command, write_file }
import ./helpers {
  folders_in_store, interrupt_each_operation, keeping_time, let_disk_clock_tick, pause_after_move,
  remove_trees, run_during, with_tool,
}
import ./model { Era, Eras, Model, Oddities, Scan }

const three_eras = `store {last:2} {first:2}/{first:3-4} .`
const two_eras = `store {last:2} old`

fn write_three_eras() {
  write_file("store/45/0012345-w4.pdf", "signed\n")
  write_file("store/00/12/0012345-w4.pdf", "signed\n")
  write_file("store/00/77/0077146-w4.pdf", "signed\n")
  write_file("store/0077146-w4.pdf", "draft\n")
  write_file("store/00/00/0077146-w4.pdf", "other\n")
  write_file("store/77/10/0077100.pdf", "lost\n")
  write_file("store/inbox/0077100.pdf", "lost\n")
  write_file("store/0000007.pdf", "old\n")
  write_file("store/Thumbs.db", "")
}

test "a refile prints its plan, and makes the moves only with --apply" with scenarios {
  plan = """
    move\t0000007.pdf\t07/0000007.pdf
    move\t77/10/0077100.pdf\t00/0077100.pdf
    move\t00/77/0077146-w4.pdf\t46/0077146-w4.pdf
    4 forms
      1 at home
      3 to move (1 to recover)
      0 held

    """
  moves = """
    moved\t0000007.pdf\t07/0000007.pdf
    moved\t77/10/0077100.pdf\t00/0077100.pdf
    moved\t00/77/0077146-w4.pdf\t46/0077146-w4.pdf
    4 forms
      1 at home
      3 moved (1 recovered)
      0 held

    """
  survey = """
    misplaced\t00/00/0077146-w4.pdf\tthe lookup finds 46/0077146-w4.pdf
    reachable\t00/0077100.pdf\tfound by scheme 1
    hidden\t00/12/0012345-w4.pdf\tharmless, same bytes as 45/0012345-w4.pdf
    hidden\t0077146-w4.pdf\tdiffers from 46/0077146-w4.pdf
    reachable\t07/0000007.pdf\tfound by scheme 1
    reachable\t45/0012345-w4.pdf\tfound by scheme 1
    reachable\t46/0077146-w4.pdf\tfound by scheme 1
    unrecognized\tThumbs.db\tno member number in its name
    misplaced\tinbox/0077100.pdf\tthe lookup finds 00/0077100.pdf
    9 files
      4 reachable (4 by scheme 1, 0 by scheme 2, 0 by scheme 3)
      2 hidden (1 harmless, 1 different, 0 unchecked)
      2 misplaced (0 lost)
      1 unrecognized

    """
  with_tool(() => {
    write_three_eras()
    expect run_command("refile {three_eras}") == CommandResult { exit_code: 1, stdout: plan }
    expect run_command("refile {three_eras} --apply") == CommandResult { stdout: moves }
    expect run_command("survey {three_eras} --all")
      == CommandResult { exit_code: 1, stdout: survey }
    expect run_command(`refile store {last:2}`)
      == CommandResult { stdout: "4 forms\n  4 at home\n  0 to move (0 to recover)\n  0 held\n" }
  })
}

test "held forms don't stop the others from moving" with scenarios {
  stdout = """
    held\tx/0042.PDF\tanother form's name differs only in case
    held\told/0042.pdf\tanother form's name differs only in case
    held\told/0043.PDF\tanother form's name differs only in case
    held\tx/0050.pdf\tits copies differ
    held\told/0060.pdf\t60/0060.pdf is blocked
    moved\told/0070.pdf\t70/0070.pdf
    held\tx/7.pdf\tthe number is too short
    held\told/8.pdf\tthe number is too short
    9 forms
      1 at home
      1 moved (0 recovered)
      7 held

    """
  with_tool(() => {
    for name in ["0042.pdf", "0043.PDF", "8.pdf", "0060.pdf", "0070.pdf"] {
      write_file("store/old/{name}", "a\n")
    }

    for path in ["x/0042.PDF", "43/0043.pdf", "x/7.pdf", "x/0050.pdf", "y/0050.pdf"] {
      write_file("store/{path}", "a\n")
    }

    for path in ["y/0042.PDF", "y/7.pdf", "z/0050.pdf"] { write_file("store/{path}", "b\n") }
    write_file("store/60/0060.pdf/note.txt", "n\n")
    expect run_command("refile {two_eras} --apply") == CommandResult { exit_code: 1, stdout }
  })
}

test "a refile follows the naming options, and a survey's order and escapes" with scenarios {
  stdout = """
    moved\t42/M0042-a\\x09b.pdf\tM0042-a\\x09b.pdf
    moved\ta/M0042.pdf\tM0042.pdf
    2 forms
      0 at home
      2 moved (1 recovered)
      0 held

    """
  with_tool(() => {
    for path in ["store/a-b/M0042.pdf", "store/a/M0042.pdf"] { write_file(path, "a\n") }
    write_file("store/42/M042.pdf", "b\n")
    write_file("store/42/0042.pdf", "c\n")
    write_file("store/42/M0042-a\tb.pdf", "d\n")
    expect run_command(`refile store . {last:2} --prefix M --digits 4 --apply`)
      == CommandResult { stdout }
  })
}

test "a form can block its own home, and another's" with scenarios {
  stdout = """
    held\t0012.pdf\t12/0/0012.pdf is blocked
    moved\t0034\t34/0/0034
    held\t12\t12/1/12 is blocked
    moved\t34.pdf\t34/3/34.pdf
    4 forms
      0 at home
      2 moved (0 recovered)
      2 held

    """
  with_tool(() => {
    for name in ["12", "0012.pdf", "0034", "34.pdf"] { write_file("store/{name}", name) }
    expect run_command(`refile store {last:2}/{first:1} . --apply`)
      == CommandResult { exit_code: 1, stdout }
  })
}

test "a deleted form isn't brought back, and a repository is left alone" with scenarios {
  plan = """
    held\t.Trash-1000/files/0042.pdf\tonly in dot folders
    move\tx/0043.pdf\t43/0043.pdf
    held\t.git/objects/ab/12cdef\tonly in dot folders
    remove\tx
    3 forms
      0 at home
      1 to move (1 to recover)
      2 held
      1 folder to remove

    """
  changes = """
    held\t.Trash-1000/files/0042.pdf\tonly in dot folders
    moved\tx/0043.pdf\t43/0043.pdf
    held\t.git/objects/ab/12cdef\tonly in dot folders
    removed\tx
    3 forms
      0 at home
      1 moved (1 recovered)
      2 held
      1 folder removed

    """
  survey = """
    misplaced\t.Trash-1000/files/0042.pdf\tlost, the lookup finds no copy
    misplaced\t.git/objects/ab/12cdef\tlost, the lookup finds no copy
    misplaced\t.snapshot/x/0043.pdf\tthe lookup finds 43/0043.pdf
    4 files
      1 reachable (1 by scheme 1)
      0 hidden (0 harmless, 0 different, 0 unchecked)
      3 misplaced (2 lost)
      0 unrecognized

    """
  with_tool(() => {
    write_file("store/.Trash-1000/files/0042.pdf", "a\n")
    write_file("store/.git/objects/ab/12cdef", "b\n")
    for path in ["store/.snapshot/x/0043.pdf", "store/x/0043.pdf"] { write_file(path, "c\n") }
    expect run_command(`refile store {last:2} --prune`)
      == CommandResult { exit_code: 1, stdout: plan }
    expect run_command(`refile store {last:2} --prune --apply`)
      == CommandResult { exit_code: 1, stdout: changes }
    expect run_command(`survey store {last:2}`) == CommandResult { exit_code: 1, stdout: survey }
  })
}

test "dot folders are the first reason for a hold, and their copies count for the others"
    with scenarios {
  stdout = """
    held\tx/0041.pdf\tits copies differ
    held\t.t/0042.pdf\tonly in dot folders
    held\t.t/0043.PDF\tonly in dot folders
    held\tx/0043.pdf\tanother form's name differs only in case
    moved\tv1.2/0044.pdf\t44/0044.pdf
    held\tx/.u/7.pdf\tonly in dot folders
    6 forms
      0 at home
      1 moved (1 recovered)
      5 held

    """
  with_tool(() => {
    for name in ["0041.pdf", "0042.pdf", "0043.PDF"] { write_file("store/.t/{name}", "a\n") }
    for path in ["x/0043.pdf", "x/.u/7.pdf", "v1.2/0044.pdf"] { write_file("store/{path}", "a\n") }
    for path in ["x/0041.pdf", "x/.u/y/0042.pdf"] { write_file("store/{path}", "b\n") }
    expect run_command(`refile store {last:2} --apply`) == CommandResult { exit_code: 1, stdout }
  })
}

test "a form that's found leaves a dot folder, and the store's own path doesn't count"
    with scenarios {
  stdout = """
    moved\t.old/0042.pdf\t.new/42/0042.pdf
    moved\tx/0043.pdf\t.new/43/0043.pdf
    removed\t.old
    removed\tx
    3 forms
      1 at home
      2 moved (1 recovered)
      0 held
      2 folders removed

    """
  with_tool(() => {
    write_file(".top/.store/.old/0042.pdf", "a\n")
    write_file(".top/.store/x/0043.pdf", "b\n")
    write_file(".top/.store/.new/44/0044.pdf", "c\n")
    expect run_command(`refile .top/.store .new/{last:2} .old --apply --prune`)
      == CommandResult { stdout }
  })
}

test "a dot that begins a form's own name doesn't hold it" with scenarios {
  with_tool(() => {
    for path in ["store/.0042.pdf", "store/x/.0043.pdf"] { write_file(path, "") }
    expect run_command(`refile store {last:2} --prefix . --apply`).stdout.contains("  2 moved")
  })
}

test "a store with no forms needs nothing" with scenarios {
  with_tool(() => {
    write_file("store/Thumbs.db", "")
    expect run_command(`refile store {last:2} --apply`)
      == CommandResult { stdout: "0 forms\n  0 at home\n  0 moved (0 recovered)\n  0 held\n" }
  })
}

test "a move fails if it would cross disks or is refused, and the others go on" with scenarios {
  stdout = """
    failed\told/0041.pdf\tits home is on another disk
    failed\tx/0042.pdf\taccess is denied
    moved\told/0043.pdf\t43/0043.pdf
    held\told/7.pdf\tthe number is too short
    4 forms
      0 at home
      1 moved (0 recovered)
      1 held
      2 failed

    """
  with_tool(() => {
    for path in ["41/Thumbs.db", "old/0041.pdf", "x/0042.pdf", "old/0043.pdf", "old/7.pdf"] {
      write_file("store/{path}", "")
    }

    main_host().edit_disk(disk => disk.mount("store/41"))
    file_details.chmod("store/x", 0o555)
    expect run_command("refile {two_eras} --apply") == CommandResult { exit_code: 3, stdout }
  })
}

test "a form is held for the first reason that applies" with scenarios {
  stdout = """
    held\told/0041.pdf\ta link leads here
    held\tx/0042.pdf\tits copies differ
    held\told/0043-\\x09.pdf\t43/0043-\\x09.pdf is blocked
    held\tx/7.PDF\tanother form's name differs only in case
    held\tx/7.pdf\tanother form's name differs only in case
    held\tx/8.pdf\tthe number is too short
    7 forms
      1 at home
      0 to move (0 to recover)
      6 held

    """
  with_tool(() => {
    for path in ["old/0041.pdf", "x/0042.pdf", "y/0042.pdf", "old/0043-\t.pdf", "old/0044.pdf"] {
      write_file("store/{path}", path)
    }

    for path in ["x/7.PDF", "x/7.pdf", "x/8.pdf", "y/8.pdf"] { write_file("store/{path}", path) }
    io.make_folders("store/empty")
    for link in ["41", "42", "43"] { file_details.make_symlink("empty", "store/{link}") }
    file_details.make_symlink("old", "store/44")
    file_details.make_symlink("../old/0041.pdf", "store/y/latest")
    file_details.make_symlink("../x/0042.pdf", "store/old/latest")
    expect run_command("refile {two_eras}") == CommandResult { exit_code: 1, stdout }
  })
}

test "forms are in the order of their names' bytes, even if those aren't UTF-8" with scenarios {
  with_tool(() => {
    for name in ["42-é", "42-{system.decode_file_name([0x80])}"] {
      write_file("store/old/{name}", "")
    }

    expect run_command("refile {two_eras}").stdout
      .starts_with("move\told/42-\\x80\t42/42-\\x80\nmove\told/42-é\t42/42-é\n")
  })
}

test "there's no plan if something that it needs can't be read" with scenarios {
  locked = each("store/z", "store/x/0042.pdf", "store/y/0042.pdf")
  with_tool(() => {
    for path in ["old/0041.pdf", "x/0042.pdf", "y/0042.pdf", "z/Thumbs.db"] {
      write_file("store/{path}", "")
    }

    file_details.chmod(system.any_path(locked), 0)
    expect run_command("refile {two_eras}") == CommandResult {
      exit_code: 3,
      stdout: "INCOMPLETE: 1 place couldn't be examined\n",
      stderr: "buckets: couldn't read \"/here/{locked}\": access is denied\n",
    }
  })
}

test "a form that's found outside the store isn't called unreadable" with scenarios {
  with_tool(() => {
    for path in ["store/01/70001.pdf", "outside/70001.pdf"] { write_file(path, "") }
    file_details.make_symlink("../outside", "store/m70001")
    expect run_command("refile store \{first:2} m\{number} {each("", "--apply")}")
      == CommandResult {
        exit_code: 3,
        stdout: "INCOMPLETE: 1 place couldn't be examined\n",
        stderr: "buckets: didn't survey m70001, a link out of the store to /here/outside\n",
      }
  })
}

test "a plan doesn't need the bytes of a form that's found, has one copy or is held anyway"
    with scenarios {
  with_tool(() => {
    for path in ["41/0041.pdf", "old/0041.pdf", "old/42", "x/42", "x/43", "x/7.pdf", "y/7.pdf"] {
      write_file("store/{path}", "")
      file_details.chmod(system.any_path("store/{path}"), 0)
    }

    result = run_command("refile {two_eras}")
    expect result.exit_code == 1
    expect result.stdout.ends_with("  1 at home\n  2 to move (1 to recover)\n  1 held\n")
  })
}

// Returns the mode, the owner and the group.
fn access_to(path: Str) -> (Int, Int, Int) {
  its = file_details.metadata(system.any_path(path), follow: false) else panic("{path} is missing")
  (its.mode, its.user, its.group)
}

test "a new folder gets its parent's mode, owner and group, whatever the umask" with scenarios {
  mode = each(0o755, 0o700, 0o2770, 0o1777)
  umask = each(0, 0o077, 0o777)
  with_tool(() => {
    for path in ["store/old/0042.pdf", "store/old/0043.pdf"] { write_file(path, "") }
    io.make_folders("store/43")
    file_details.chown("store/43", 9, 9)
    file_details.chmod("store/43", 0o751)
    file_details.chown("store", 7, 8)
    file_details.chmod("store", mode)
    main_host().edit_disk(disk => { disk.default_umask = umask })
    expect run_command(`refile store {last:2}/{first:2} old --apply`).exit_code == 0
    for path in ["store", "store/42", "store/42/00"] { expect access_to(path) == (mode, 7, 8) }
    for path in ["store/43", "store/43/00"] { expect access_to(path) == (0o751, 9, 9) }
    expect io.list_names("store") == ["42", "43", "old"]
  })
}

test "a user who can't give a new folder away still gives it its parent's mode" with scenarios {
  group = each(5, 8)
  with_tool(() => {
    write_file("store/old/0042.pdf", "")
    file_details.chown("store", 7, group)
    file_details.chmod("store", 0o777)
    main_host().edit_disk(disk => { (disk.user, disk.group) = (4, 5) })
    expect run_command("refile {two_eras} --apply").exit_code == 0
    expect access_to("store/42") == (0o777, 4, 5)
  })
}

test "on a disk that ignores modes, a form moves only if its folder's is right anyway"
    with scenarios {
  mode = each(0o755, 0o700, 0o2755)
  with_tool(() => {
    write_file("store/old/0042.pdf", "")
    file_details.chmod("store", mode)
    main_host().edit_disk(disk => { disk.fixed_mode = 0o755 })
    result = run_command("refile {two_eras} --apply")
    if mode == 0o755 {
      expect result.exit_code == 0 and access_to("store/42") == access_to("store")
    } else {
      expect result.exit_code == 3 and folders_in_store() == ["old"]
      expect result.stdout.starts_with(
        "failed\told/0042.pdf\t42 couldn't be given its parent's mode and ACLs\n"
      )
    }
  })
}

test "a folder that has a draft's name is left alone if it holds anything" with scenarios {
  with_tool(() => {
    for path in ["store/old/0042.pdf", "store/.refile-42/notes"] { write_file(path, "") }
    before = entries()
    expect run_command("refile {two_eras} --apply").exit_code == 3
    expect entries() == before
  })
}

test "a bad scheme moves nothing, and a failed or held form is still lost afterward"
    with scenarios {
  changes = """
    moved\told/0041.pdf\t41/0041.pdf
    failed\tx/0042.pdf\tthe folder isn't empty
    held\ty/7.pdf\tthe number is too short
    removed\told
    3 forms
      0 at home
      1 moved (0 recovered)
      1 held
      1 folder removed
      1 failed

    """
  survey = """
    unrecognized\t.refile-42/notes\tno member number in its name
    misplaced\tx/0042.pdf\tlost, the lookup finds no copy
    misplaced\ty/7.pdf\tlost, the lookup finds no copy
    4 files
      1 reachable (1 by scheme 1, 0 by scheme 2)
      0 hidden (0 harmless, 0 different, 0 unchecked)
      2 misplaced (2 lost)
      1 unrecognized

    """
  with_tool(() => {
    write_file("store/old/0041.pdf", "a\n")
    write_file("store/x/0042.pdf", "b\n")
    write_file("store/.refile-42/notes", "n\n")
    write_file("store/y/7.pdf", "c\n")
    expect run_command(`refile store {last:2} old/../x --apply --prune`) == CommandResult {
      exit_code: 2,
      stderr: "buckets: in the scheme \"old/../x\", a folder's name can't be empty, . or ..\n",
    }

    expect run_command("refile {two_eras} --apply --prune")
      == CommandResult { exit_code: 3, stdout: changes }
    expect run_command("survey {two_eras}") == CommandResult { exit_code: 1, stdout: survey }
  })
}

test "a new folder's name can be as long as any" with scenarios {
  with_tool(() => {
    write_file("store/old/{"1".repeat(255)}", "")
    expect run_command(`refile store {number} old --apply`).exit_code == 0
  })
}

test "forms that are hard links of one file all move" with scenarios {
  with_tool(() => {
    write_file("store/old/0041.pdf", "blank")
    for name in ["0042.pdf", "0043.pdf"] {
      file_details.make_hard_link("store/old/0041.pdf", "store/old/{name}")
    }

    let_disk_clock_tick()  // The first move then gives the other names a new change time.
    expect run_command("refile {two_eras} --apply").exit_code == 0
  })
}

const copy_changed = "it has changed since the plan"
const lookup_changed = "its form's lookup has changed since the plan"

// What the desk may do to a form that's about to move, and why the move then fails.
table Meddling       | copy_path: Str   | why: Str {
  rewrite            | "older/0042.pdf" | copy_changed
  rewrite_in_secret  | "older/0042.pdf" | copy_changed
  replace_folder     | "older/0042.pdf" | copy_changed
  replace_by_link    | "older/0042.pdf" | copy_changed
  remove             | "older/0042.pdf" | copy_changed
  file_at_home       | "older/0042.pdf" | lookup_changed
  file_in_front      | "older/0042.pdf" | lookup_changed
  link_in_front      | "older/0042.pdf" | lookup_changed
  file_for_lost_form | "inbox/0042.pdf" | lookup_changed
  pipe_at_home       | "older/0042.pdf" | "42/0042.pdf is blocked"
  file_on_the_way    | "older/0042.pdf" | "42/0042.pdf is blocked"
  link_on_the_way    | "older/0042.pdf" | "42/0042.pdf is blocked"
}

fn Meddling.happen(self) {
  match self {
    :rewrite => write_file("store/older/0042.pdf", "signed again")
    :rewrite_in_secret =>
      keeping_time("store/older/0042.pdf", () => write_file("store/older/0042.pdf", "SIGNED"))
    :replace_folder => {
      io.rename("store/older", "store/oldest")
      io.rename("spare", "store/older")
    }
    :replace_by_link => {
      io.rename("store/older", "store/oldest")
      file_details.make_symlink("oldest", "store/older")
    }
    :remove => io.remove("store/older/0042.pdf")
    :file_at_home => write_file("store/42/0042.pdf", "newer")
    :file_in_front | :file_for_lost_form => write_file("store/old/0042.pdf", "newer")
    :link_in_front => file_details.make_symlink("../older/0042.pdf", "store/old/0042.pdf")
    :pipe_at_home => {
      io.make_folders("store/42")
      file_details.make_pipe("store/42/0042.pdf", 0o600)
    }
    :file_on_the_way => write_file("store/42", "")
    :link_on_the_way => file_details.make_symlink("43", "store/42")
  }
}

// Refiles old/0041.pdf and whatever `set_up` adds, and lets the desk meddle once that has moved.
fn meddle_after_move(
  meddle: concurrent fn() fails io.Error,
  set_up: fn() fails io.Error,
) -> CommandResult {
  pause_after_move("refile {two_eras} older . --apply", "store/41/0041.pdf", () => {
    remove_trees(["store", "spare"])
    write_file("store/old/0041.pdf", "")
    set_up()
    let_disk_clock_tick()
  }, meddle)
}

test "a move fails if its copy, its lookup or its home has changed since the plan" with scenarios {
  meddling = each(Meddling.all)
  stdout = """
    moved\told/0041.pdf\t41/0041.pdf
    failed\t{meddling.copy_path}\t{meddling.why}
    moved\told/0043.pdf\t43/0043.pdf
    3 forms
      0 at home
      2 moved (0 recovered)
      0 held
      1 failed

    """
  with_tool(() => {
    result = meddle_after_move(
      () => meddling.happen(),
      () => {
        for path in ["store/{meddling.copy_path}", "store/old/0043.pdf", "spare/0042.pdf"] {
          write_file(path, "signed")
        }

        io.make_folders("store/43")
      },
    )

    expect result == CommandResult { exit_code: 3, stdout }
    if meddling.why == copy_changed { expect not io.exists("store/42") }
  })
}

test "a copy that appears further down the lookup doesn't stop a move" with scenarios {
  with_tool(() => {
    result = meddle_after_move(
      () => write_file("store/0042.pdf", "a draft"),
      () => write_file("store/old/0042.pdf", "signed"),
    )

    expect result.exit_code == 0 and read_file("store/42/0042.pdf") == "signed"
  })
}

test "a refile isn't clean if a form arrives away from home during the moves" with scenarios {
  with_tool(() => {
    expect meddle_after_move(() => write_file("store/old/0042.pdf", ""), () => {})
      == CommandResult {
        exit_code: 1,
        stdout: "moved\told/0041.pdf\t41/0041.pdf\n1 form\n  0 at home\n  1 moved (0 recovered)\n  0 held\n",
        stderr: "buckets: old/0042.pdf isn't at home, since the store changed during the run\n",
      }

    expect meddle_after_move(() => write_file("store/42/0042.pdf", ""), () => {}).exit_code == 0
    unsure = meddle_after_move(() => file_details.make_symlink("gone", "store/42"), () => {})
    expect unsure.exit_code == 3
    expect unsure.stdout.ends_with("  0 held\nINCOMPLETE: 1 place couldn't be examined\n")
  })
}

test "a write is noticed though the refile has moved another of the file's names" with scenarios {
  with_tool(() => {
    result = meddle_after_move(
      () => io.open_to_write("store/old/0042.pdf").add("signed"),
      () => file_details.make_hard_link("store/old/0041.pdf", "store/old/0042.pdf"),
    )

    expect result.stdout.contains("failed\told/0042.pdf\t{copy_changed}\n")
  })
}

test "there's no plan if a lost form's copy is written while it's being made" with scenarios {
  written = each("store/x/0042.pdf", "store/y/0042.pdf")
  with_tool(() => {
    results = run_during(
      "refile {two_eras}",
      () => {
        for path in ["x/0042.pdf", "y/0042.pdf", "x/0043.pdf", "y/0043.pdf"] {
          write_file("store/{path}", "signed")
        }
      },
      () => for path in [written, "store/y/0043.pdf"] { write_file(path, "a draft") },
    )

    // Both are written at once, so the plan can't have seen just one of the writes.
    for result in results {
      if result.exit_code == 3 {
        expect result.stdout.starts_with("INCOMPLETE: ") and result.stdout.lines().size == 1
      } else {
        expect result.stdout.count("its copies differ") is 0 | 2
      }
    }

    expect results.any(
      result => result.stderr.starts_with("buckets: couldn't read \"/here/{written}\"")
    )
  })
}

// Describes all that's in the store but its folders, by what a move has to keep.
fn entries() -> Map<Text, Text> {
  store = io.Folder.open_to_read("store")
  var described = Map<Text, Text>()
  for entry in store.walk(enter: _ => true) {
    its = file_details.metadata_in(store, entry.name) else panic("it was just listed")
    if its.kind == :folder { continue }
    bytes = if its.kind == :file { store.read_text(entry.name) } else { "" }
    described[entry.name] = "{(its.kind, its.user, its.group, its.mode, its.modified, bytes)}"
  }

  described
}

fn check_refile(disk: Model, eras: [Era], should_prune: Bool = false) {
  option = if should_prune { " --prune" } else { "" }
  command = "refile store {eras.map(era => era.source).join(" ")}{option}"
  plan = disk.plan(eras)
  moves = plan.filter(decision => decision.verdict is :move(_))
  pruned = if should_prune { disk.pruned(plan) } else { [] }
  removed = pruned.filter(((_, is_removed)) => is_removed).map(((path, _)) => path)
  lines = plan.map(decision => decision.line()) + pruned.map(((path, is_removed)) => {
    if is_removed { "remove\t{path}\n" } else { "kept\t{path}\ta link leads here\n" }
  })

  folder_total = if should_prune {
    "  {removed.size.with_noun("folder", "folders")} to remove\n"
  } else {
    ""
  }

  stdout = lines.join("") + """
    {disk.forms().size.with_noun("form", "forms")}
      {disk.forms().size - plan.size} at home
      {moves.size} to move ({moves.count(move => move.is_lost)} to recover)
      {plan.size - moves.size} held
    {folder_total}
    """
  with_tool(() => {
    disk.write_to_disk()
    before = entries()
    result = run_command(command)
    expect entries() == before
    if not disk.is_complete() {
      trial = run_command("trial store .")
      expect result == CommandResult { ..trial, stdout: "{trial.stdout.lines().last() else ""}\n" }
      expect result.exit_code == 3
      expect run_command("{command} --apply") == result and entries() == before
      return
    }

    expect result == CommandResult { exit_code: if plan.is_empty() { 0 } else { 1 }, stdout }
    applied = run_command("{command} --apply")
    expect applied == CommandResult {
      exit_code: if moves.size == plan.size { 0 } else { 1 },
      stdout: stdout
        .replace("move\t", "moved\t")
        .replace("to move", "moved")
        .replace("to remove", "removed")
        .replace("to recover", "recovered"),
    }

    var after = copy disk, expected = copy before
    for decision in plan {
      :move(home) = decision.verdict else continue
      after.move(decision.chosen, home)
      expected[home.path()] = before[decision.chosen.path()]
      _ = expected.swap_remove(decision.chosen.path())
    }

    // `after` is now the model of what's on the disk.
    expect entries() == expected
    expect folders_in_store() == disk.folders().filter(path => not removed.has(path)).sorted()
    expect after.where_links_lead() == disk.where_links_lead()
    for at, served in disk.served(eras) {
      expect served is none or after.served(eras)[at] == served
    }

    if applied.exit_code == 0 { expect after.plan(eras[..1]).is_empty() }
  })
}

test "a refile matches the model" (scans: List<Scan>, oddities: Oddities, eras: Eras)
    with scenarios {
  check_refile(Model(scans, if each(true, false) { oddities } else { [] }), eras)
}

test "a pruning refile matches the model" (scans: List<Scan>, oddities: Oddities, eras: Eras)
    with scenarios {
  check_refile(Model(scans, if each(true, false) { oddities } else { [] }), eras, true)
}

test "a store is pruned rightly, whichever folder a link in it leads to" with scenarios {
  scans = [
    Scan { place: model.Place { folder: :nested, form: :four_digits }, is_signed: true },
    Scan { place: model.Place { folder: :one_digit, form: :one_digit }, is_signed: true },
  ]

  link: model.Oddity = :link_to_folder(each(model.Folder.all), each(model.Folder.all))
  check_refile(Model(scans, [link]), [each(Era.all)], true)
}

// A generated store's links seldom all lead somewhere.
test "a store is refiled rightly, wherever a link in it leads" with scenarios {
  places = model.all_places().filter(place => place.folder is :top | :nested | :one_digit)
  scans = places.map(place => Scan { place, is_signed: place.form != :second_form })
  oddity: model.Oddity = if each(true, false) {
    :link_to_any_form(each(model.all_places()), each(places))
  } else {
    :link_to_folder(each(model.Folder.all), each(model.Folder.all))
  }

  check_refile(Model(scans, [oddity]), [:last_two, :first_four])
}

test "a refile names just what a trial does, whichever folder leads out of the store"
    with scenarios {
  places = model.all_places().filter(place => place.folder is :top | :outside)
  scans = places.map(place => Scan { place, is_signed: true })
  link: model.Oddity = :link_to_folder(each(model.Folder.all), :outside)
  check_refile(Model(scans, [link]), [each(Era.all), each(Era.all)])
}

const apply_nested = `refile store {last:2}/{first:2} old . --apply`

// It has a found form that hides a draft, a lost one, and one that a link holds.
fn write_desks_store() {
  remove_trees(["store"])
  write_file("store/old/0041.pdf", "signed")
  write_file("store/0041.pdf", "a draft")
  write_file("store/x/1141.pdf", "lost")
  write_file("store/old/0043.pdf", "linked")
  file_details.make_symlink("old/0043.pdf", "store/0044.pdf")
  file_details.chown("store", 7, 8)
  file_details.chmod("store", 0o2770)
  io.sync_tree(".")
}

// Returns what the desk gets for this name.
fn served(name: Str) -> Text? {
  store = io.Folder.open_to_read("store")
  for folder in ["{name[2..4]}/{name[..2]}/", "old/", ""] {
    if store.exists("{folder}{name}") {
      return io.read_text(system.any_path("store/{folder}{name}"))
    }
  }

  none
}

fn check_nothing_is_lost() {
  expect served("0041.pdf") == "signed"
  expect served("0043.pdf") == "linked" and served("0044.pdf") == "linked"
  expect read_file("store/0041.pdf") == "a draft"
  expect (served("1141.pdf") else io.read_text("store/x/1141.pdf")) == "lost"
  for path in ["store/41", "store/41/00", "store/41/11"] {
    if io.exists(system.any_path(path)) { expect access_to(path) == (0o2770, 7, 8) }
  }
}

fn check_job_is_done() {
  check_nothing_is_lost()
  expect io.read_text("store/41/00/0041.pdf") == "signed"
  expect io.read_text("store/41/11/1141.pdf") == "lost"
  expect io.list_names("store") == ["0041.pdf", "0044.pdf", "41", "old", "x"]
  expect io.list_names("store/41") == ["00", "11"]
}

test "wherever a refile is killed, nothing is lost, and a rerun finishes it" with scenarios {
  is_like_nfs = each(false, true)
  with_tool(() => {
    main_host().edit_disk(disk => { disk.supports_new_renames = not is_like_nfs })
    interrupt_each_operation(
      apply_nested,
      write_desks_store,
      caller => sim.kill(caller),
      _ => {
        check_nothing_is_lost()
        expect run_command(apply_nested).exit_code == 1
        check_job_is_done()
      },
    )
  })
}

test "wherever the power fails, nothing is lost, and a rerun finishes the refile" with scenarios {
  seed = each(0..4)
  with_tool(() => {
    interrupt_each_operation(
      apply_nested,
      write_desks_store,
      caller => sim.kill(caller),
      _ => {
        main_host().edit_disk(disk => disk.restart(seed))
        check_nothing_is_lost()
        expect run_command(apply_nested).exit_code == 1
        main_host().edit_disk(disk => disk.restart(seed))
        check_job_is_done()
      },
    )
  })
}

test "wherever the disk fails, nothing is lost, and the refile says so or finishes" with scenarios {
  with_tool(() => {
    interrupt_each_operation(
      apply_nested,
      write_desks_store,
      _ => main_host().edit_disk(disk => { disk.failing_calls = [0] }),
      result => {
        main_host().edit_disk(disk => { disk.failing_calls = [] })
        check_nothing_is_lost()
        if result.exit_code != 1 {
          expect result.exit_code is 2 | 3
          expect result.stdout.ends_with(" failed\n") or not result.stderr.is_empty()
          expect run_command(apply_nested).exit_code == 1
        }

        check_job_is_done()
      },
    )
  })
}

test "two refiles at once finish the job between them" with scenarios {
  with_tool(() => {
    interrupt_each_operation(
      apply_nested,
      write_desks_store,
      _ => { expect run_command(apply_nested).exit_code == 1 },
      result => {
        expect result.exit_code is 1 | 3
        check_job_is_done()
      },
    )
  })
}

test "a move goes on if another program makes its folder first" with scenarios {
  with_tool(() => {
    results = run_during(
      "refile {two_eras} --apply",
      () => {
        remove_trees(["store"])
        write_file("store/old/0042.pdf", "signed")
      },
      () => io.make_folders("store/42"),
    )

    for result in results {
      expect result.exit_code == 0 or result.stdout.starts_with("INCOMPLETE")
    }
  })
}

test "a file that arrives at a form's home is never overwritten" with scenarios {
  with_tool(() => {
    interrupt_each_operation(
      apply_nested,
      write_desks_store,
      _ => {
        if read_file("store/41/00/0041.pdf") is none {
          write_file("store/41/00/0041.pdf", "newer")
        } else {
          write_file("too_late", "")
        }
      },
      _ => if io.exists("too_late") {
        io.remove("too_late")
      } else {
        expect read_file("store/41/00/0041.pdf") == "newer"
        expect read_file("store/old/0041.pdf") == "signed"
      },
    )
  })
}

test "a refile stops as soon as its output is lost" with scenarios {
  with_tool(() => {
    for name in ["0041.pdf", "0042.pdf"] { write_file("store/old/{name}", "") }
    for option in ["", "--apply"] {
      refile = scenarios.start_command("refile {two_eras} {option}")
      refile.close_output()
      expect refile.wait_for_exit(1m) == 2
    }

    expect entries().keys() == ["41/0041.pdf", "old/0042.pdf"]
  })
}
