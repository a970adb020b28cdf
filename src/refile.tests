// These tests run the real `refile` on a simulated machine.
import file_details
import io
import system
import server/scenarios { CommandResult, run_command, write_file }
import ./main { with_tool }
import ./model { Era, Eras, Model, Oddities, Scan }

const three_eras = `store {last:2} {first:2}/{first:3-4} .`
const two_eras = `store {last:2} old`

fn write_three_eras() {
  write_file("store/45/0012345-w4.pdf", "signed\n")
  write_file("store/00/12/0012345-w4.pdf", "signed\n")
  write_file("store/00/77/0077146-w4.pdf", "signed\n")
  write_file("store/0077146-w4.pdf", "draft\n")
  write_file("store/00/00/0077146-w4.pdf", "other\n")
  write_file("store/77/10/0077100.pdf", "lost\n")
  write_file("store/inbox/0077100.pdf", "lost\n")
  write_file("store/0000007.pdf", "old\n")
  write_file("store/Thumbs.db", "")
}

test "a plan lists each form that isn't at home, and sums up" with scenarios {
  stdout = """
    move\t0000007.pdf\t07/0000007.pdf
    move\t77/10/0077100.pdf\t00/0077100.pdf
    move\t00/77/0077146-w4.pdf\t46/0077146-w4.pdf
    4 forms
      1 at home
      3 to move (1 to recover)
      0 held

    """
  with_tool(() => {
    write_three_eras()
    expect run_command("refile {three_eras}") == CommandResult { exit_code: 1, stdout }
  })
}

test "a form is held for the first reason that applies" with scenarios {
  stdout = """
    held\told/0041.pdf\ta link leads here
    held\tx/0042.pdf\tits copies differ
    held\told/0043-\\x09.pdf\t43/0043-\\x09.pdf is blocked
    held\tx/7.PDF\tanother form's name differs only in case
    held\tx/7.pdf\tanother form's name differs only in case
    held\tx/8.pdf\tthe number is too short
    7 forms
      1 at home
      0 to move (0 to recover)
      6 held

    """
  with_tool(() => {
    for path in ["old/0041.pdf", "x/0042.pdf", "y/0042.pdf", "old/0043-\t.pdf", "old/0044.pdf"] {
      write_file("store/{path}", path)
    }

    for path in ["x/7.PDF", "x/7.pdf", "x/8.pdf", "y/8.pdf"] { write_file("store/{path}", path) }
    io.make_folders("store/empty")
    for link in ["41", "42", "43"] { file_details.make_symlink("empty", "store/{link}") }
    file_details.make_symlink("old", "store/44")
    file_details.make_symlink("../old/0041.pdf", "store/y/latest")
    file_details.make_symlink("../x/0042.pdf", "store/old/latest")
    expect run_command("refile {two_eras}") == CommandResult { exit_code: 1, stdout }
  })
}

test "forms are in the order of their names' bytes, even if those aren't UTF-8" with scenarios {
  with_tool(() => {
    for name in ["42-é", "42-{system.decode_file_name([0x80])}"] {
      write_file("store/old/{name}", "")
    }

    expect run_command("refile {two_eras}").stdout
      .starts_with("move\told/42-\\x80\t42/42-\\x80\nmove\told/42-é\t42/42-é\n")
  })
}

test "there's no plan if something that it needs can't be read" with scenarios {
  locked = each("store/z", "store/x/0042.pdf", "store/y/0042.pdf")
  with_tool(() => {
    for path in ["old/0041.pdf", "x/0042.pdf", "y/0042.pdf", "z/Thumbs.db"] {
      write_file("store/{path}", "")
    }

    file_details.chmod(system.any_path(locked), 0)
    expect run_command("refile {two_eras}") == CommandResult {
      exit_code: 3,
      stdout: "INCOMPLETE: 1 place couldn't be examined\n",
      stderr: "buckets: couldn't read \"/here/{locked}\": access is denied\n",
    }
  })
}

test "a plan doesn't need the bytes of a form that's found, has one copy or is held anyway"
    with scenarios {
  with_tool(() => {
    for path in ["41/0041.pdf", "old/0041.pdf", "old/42", "x/42", "x/43", "x/7.pdf", "y/7.pdf"] {
      write_file("store/{path}", "")
      file_details.chmod(system.any_path("store/{path}"), 0)
    }

    result = run_command("refile {two_eras}")
    expect result.exit_code == 1
    expect result.stdout.ends_with("  1 at home\n  2 to move (1 to recover)\n  1 held\n")
  })
}

fn store_and(eras: [Era]) -> Text { "store {eras.map(era => era.source).join(" ")}" }

fn check_refile(disk: Model, eras: [Era]) {
  plan = disk.plan(eras)
  moves = plan.filter(decision => decision.verdict is :move(_))
  stdout = plan.map(decision => decision.line()).join("") + """
    {disk.forms().size.with_noun("form", "forms")}
      {disk.forms().size - plan.size} at home
      {moves.size} to move ({moves.count(move => move.is_lost)} to recover)
      {plan.size - moves.size} held

    """
  with_tool(() => {
    disk.write_to_disk()
    result = run_command("refile {store_and(eras)}")
    if disk.is_complete() {
      expect result == CommandResult { exit_code: if plan.is_empty() { 0 } else { 1 }, stdout }
    } else {
      trial = run_command("trial store .")
      expect result == CommandResult { ..trial, stdout: "{trial.stdout.lines().last() else ""}\n" }
      expect result.exit_code == 3
    }
  })
}

test "a refile matches the model" (scans: List<Scan>, oddities: Oddities, eras: Eras)
    with scenarios {
  check_refile(Model(scans, if each(true, false) { oddities } else { [] }), eras)
}

// A generated store's links seldom all lead somewhere.
test "a store is refiled rightly, wherever a link in it leads" with scenarios {
  places = model.all_places().filter(place => place.folder is :top | :nested | :one_digit)
  scans = places.map(place => Scan { place, is_signed: place.form != :second_form })
  oddity: model.Oddity = if each(true, false) {
    :link_to_any_form(each(model.all_places()), each(places))
  } else {
    :link_to_folder(each(model.Folder.all), each(model.Folder.all))
  }

  check_refile(Model(scans, [oddity]), [:last_two, :first_four])
}
