import file_details
import io
import system { FakeDisk }
import ./names { Naming }
import ./schemes

with Fs, Disk, FileInfo, FileControl = FakeDisk.new()

fn add_form(path: Str, text: Str) { Fs.files["store/{path}"] = text.bytes }

fn run_survey() -> (Map<Text, Finding>, List<Gap>) {
  order = [`new/{last:1}`, `mid/{first:2}`, "old"].map(source => schemes.parse(source))
  var gaps = List<Gap>()
  scanned = store.scan("store", edit gaps)
  findings = class_files(scanned, Desk { naming: Naming {}, schemes: order }, edit gaps)
  (Map.of(findings, finding => (finding.path, finding)), gaps)
}

fn class_of(path: Str) -> Class { run_survey().0[path].class }

test "a hidden copy is compared with the first one, and not with its neighbor" {
  add_form("new/2/042.pdf", "signed")
  add_form("mid/04/042.pdf", "a draft")
  add_form("old/042.pdf", "a draft")
  expect class_of("new/2/042.pdf") == :reachable(0)
  expect class_of("old/042.pdf") == :hidden("new/2/042.pdf", :different)
  add_form("old/042.pdf", "signed")
  expect class_of("old/042.pdf") == :hidden("new/2/042.pdf", :harmless)
}

test "a form that was filed without its zeros is misplaced, and hides nobody's" {
  for path in ["mid/42/042.pdf", "new/2/42.pdf", "old/0042.pdf"] { add_form(path, "") }
  expect class_of("mid/42/042.pdf") == :misplaced(none)
  expect class_of("new/2/42.pdf") == :reachable(0)
  expect class_of("old/0042.pdf") == :reachable(2)
}

test "the only copy of a form isn't called harmless because a link leads to it" {
  add_form("old/042.pdf", "signed")
  io.make_folders("store/new/2")
  file_details.make_symlink("../../old/042.pdf", "store/new/2/042.pdf")
  expect class_of("old/042.pdf") == :reachable(0)
  expect class_of("new/2/042.pdf") == :unrecognized(:link)
}

test "a copy isn't harmless if either file can't be read" {
  for path in ["new/2/042.pdf", "old/042.pdf"] { add_form(path, "signed") }
  locked: Path = if each(true, false) { "store/new/2/042.pdf" } else { "store/old/042.pdf" }
  file_details.chmod(locked, 0)
  expect class_of("old/042.pdf") == :hidden("new/2/042.pdf", :unchecked)
  expect run_survey().1.size == 1
}

test "a copy isn't harmless if an unreadable folder may hold the first one" {
  add_form("new/2/042.pdf", "signed")
  for path in ["mid/04/042.pdf", "old/042.pdf"] { add_form(path, "a draft") }
  file_details.chmod("store/new", 0)
  (findings, _) = run_survey()
  expect findings.values() == [
    Finding { path: "mid/04/042.pdf", class: :reachable(1), is_sure: false },
    Finding { path: "old/042.pdf", class: :hidden("mid/04/042.pdf", :unchecked), is_sure: false },
  ]
}

test "on a failing disk, a finding is right or else says that it may not be" {
  add_form("new/2/042.pdf", "signed")
  add_form("mid/04/042.pdf", "signeD")
  add_form("old/042.pdf", "signeD")
  (truth, _) = run_survey()
  Fs.failing_calls = [each(0..100)]
  (findings, gaps) = run_survey() catch io.Error(_) { return }
  expect findings == truth or not gaps.is_empty()
  for path, finding in findings {
    expect finding == truth[path] or not finding.is_sure or finding.class is :hidden(_, :unchecked)
    expect finding.class is not :hidden(_, :harmless)
  }
}

test "a link that fails just once doesn't give a form two reachable copies" {
  add_form("moved/2/042.pdf", "signed")
  add_form("old/042.pdf", "a draft")
  file_details.make_symlink("moved", "store/new")
  Fs.failing_calls = [each(0..100)]
  (findings, _) = run_survey() catch io.Error(_) { return }
  expect findings.count((_, finding) => finding.class is :reachable(_)) <= 1
}
