// These tests run the real `refile --prune` on a simulated machine.
import file_details
import io
import system
import server/scenarios { CommandResult, run_command, write_file }
import ./main { with_tool }

const two_eras = `refile store {last:2} {first:2}/{first:3-4}`
const flatten = "refile store . --prune"

// A path that ends in a slash is an empty folder.
fn write_store(paths: [Text]) {
  here = io.Folder.open_to_edit(".")
  for path in paths {
    if path.strip_suffix("/") is some(folder) {
      here.make_folders("store/{folder}")
    } else {
      write_file("store/{path}", "signed")
    }
  }
}

fn folders() -> List<Text> {
  listed = io.Folder.open_to_read("store").walk(enter: _ => true)
  listed.filter(entry => entry.stat.kind == :folder).map(entry => entry.name).sorted()
}

fn folder_lines(result: CommandResult) -> List<Text> {
  lines = result.stdout.lines().filter(line => line.cut('\t').0 is "remove" | "removed" | "kept")
  lines.map(line => "{line}")
}

test "a plan lists the folders that its moves would empty" with scenarios {
  plan = """
    move\told/x/0000007.pdf\t07/0000007.pdf
    move\t00/12/0012345.pdf\t45/0012345.pdf
    move\t00/77/0077146.pdf\t46/0077146.pdf
    remove\t00/12
    remove\t00/77
    remove\told/x
    remove\t00
    3 forms
      0 at home
      3 to move (1 to recover)
      0 held
      4 folders to remove

    """
  with_tool(() => {
    write_store(["00/12/0012345.pdf", "00/77/0077146.pdf", "old/x/0000007.pdf", "old/Thumbs.db"])
    expect run_command("{two_eras} --prune") == CommandResult { exit_code: 1, stdout: plan }
    expect folders() == ["00", "00/12", "00/77", "old", "old/x"]
  })
}

test "folders are listed deepest first, and then in the order of their paths' bytes"
    with scenarios {
  not_utf8 = system.decode_file_name([0x80])
  with_tool(() => {
    write_store(["x\ty/1", "a/z/2", "a-b/z/3", "é/4", "{not_utf8}/5", "z/z/z/6"])
    expect folder_lines(run_command(flatten))
      == ["z/z/z", "a-b/z", "a/z", "z/z", "a", "a-b", `x\x09y`, "z", `\x80`, "é"].map(
        path => "remove\t{path}"
      )
  })
}

test "a folder stays if it holds anything but emptied folders, or gets a form" with scenarios {
  other = each("00/e/", "00/e/e/", "00/Thumbs.db", "00/x/7.pdf", "00/0043.pdf", "1100.pdf")
  with_tool(() => {
    write_store(["00/00/0042.pdf", "43/0043.pdf", other])
    result = run_command("{two_eras} --prune")
    expect folder_lines(result) == ["remove\t00/00"]
    expect result.stdout.ends_with(" held\n  1 folder to remove\n")
  })
}

test "an incomplete plan prints what it does without --prune" with scenarios {
  with_tool(() => {
    write_store(["old/0042.pdf"])
    file_details.make_symlink("loop", "store/loop")
    result = run_command("{flatten} {each("", "--apply")}")
    expect result.exit_code == 3 and result == run_command("refile store .")
    expect folders() == ["old"]
  })
}

// Each of these leads to or through old/x.
fn make_link_that_needs_a_folder() {
  file_details.make_pipe("store/pipe", 0o600)
  file_details.make_symlink("store/old/x", "alias")
  target = each(
    "old/x",
    "./old//x/.",
    "/here/store/old/x/",
    "../store/old/x",
    "old/x/..",
    "old/x/../../0041.pdf",
    "old/x/../../pipe",
    "../alias",
    "/../here/alias/../../0041.pdf",
    "top/top/old/x/../..",
  )

  file_details.make_symlink(".", "store/top")
  file_details.make_symlink(system.any_path(target), "store/link")
}

test "an emptied folder is kept if a link leads to it or through it" with scenarios {
  with_tool(() => {
    write_store(["0041.pdf", "old/x/y/0042.pdf", "old/z/0043.pdf"])
    make_link_that_needs_a_folder()
    plan = run_command(flatten)
    expect folder_lines(plan)
      == ["remove\told/x/y", "kept\told/x\ta link leads here", "remove\told/z"]
    expect plan.exit_code == 1 and plan.stdout.ends_with("  0 held\n  2 folders to remove\n")
  })
}

test "a link's way goes on from where another link leads, and not from that link" with scenarios {
  with_tool(() => {
    write_store(["old/0042.pdf", "x/old/0043.pdf", "x/empty/"])
    file_details.make_symlink("x/empty", "store/down")
    file_details.make_symlink("down/../old", "store/link")
    expect folder_lines(run_command(flatten)) == ["kept\tx/old\ta link leads here", "remove\told"]
  })
}
