// Plans a refile: which copy of each form moves to its place under the first scheme, its home.
import system
import ./lookup { Found }
import ./names { MemberNumber, Naming }
import ./stamps { Sighting }
import ./store { Answers, Gap, Kind, Store }
import ./survey { Desk }
import ./twins

// The copies are in the order that a survey lists them.
data Form { name: Text, number: MemberNumber, copies: List<Text> }

pub type Hold = has_twin | too_short | copies_differ | linked | blocked(home: Text)
pub type Action = move(home: Text, sighting: Sighting) | hold(Hold)

// A form that isn't at home. It's lost if `found` is none.
pub data Stray { name: Text, number: MemberNumber, found: Found?, chosen: Text, action: Action }

// The strays are in byte order of their names.
pub data Plan { form_count: Size, strays: List<Stray> }

// What else in the store can stand in a move's way.
data Obstacles { twin_paths: Set<Text>, link_targets: Set<Text>, folders: Set<Text> }

// The plan is only good if there are no gaps.
pub fn plan_for(store: Store, desk: Desk, edit gaps: List<Gap>) -> Plan {
  var strays = List<Stray>(), answers: Answers = Map(), compared = Map<Text, Sighting>()
  obstacles = Obstacles {
    twin_paths: twins.paths_in(store.files, desk.naming),
    link_targets: link_targets(store, edit answers, edit gaps),
    folders: store.folder_paths(),
  }

  forms = forms_in(store.files, desk.naming)
  for _, form in forms {
    found = look_up(store, desk, form, edit answers, edit gaps)
    if found?.scheme == 0 { continue }

    chosen = found?.path else form.copies[0]
    action = action_for(store, desk, obstacles, form, found, chosen, edit compared) catch e {
      gaps.push(:unreadable(e))
      continue
    }

    strays.push(Stray { name: form.name, number: form.number, found, chosen, action })
  }

  for path, sighting in compared {
    store.fail_if_changed(path, sighting) catch e { gaps.push(:unreadable(e)) }
  }

  strays.sort_by(stray => system.raw_name_bytes(stray.name))
  Plan { form_count: forms.size, strays }
}

fn forms_in(files: Map<Text, Kind>, naming: Naming) -> Map<Text, Form> {
  var forms = Map<Text, Form>()
  for path, kind in files {
    name = names.file_name(path)
    (:regular, some(number)) = (kind, naming.number_in(name)) else continue
    forms.get_or_insert(name, Form { name, number, copies: [] }).copies.push(path)
  }

  forms
}

fn link_targets(store: Store, edit answers: Answers, edit gaps: List<Gap>) -> Set<Text> {
  var targets = Set<Text>()
  for path, kind in store.files {
    if kind == :link and store.probe(path, edit answers, edit gaps) is :file(target) {
      targets.add(target)
    }
  }

  targets
}

// Unlike a survey, this stops at the first file, so a later place can't make the plan incomplete.
fn look_up(
  store: Store,
  desk: Desk,
  form: Form,
  edit answers: Answers,
  edit gaps: List<Gap>,
) -> Found? {
  for at, scheme in desk.schemes {
    place = scheme.path_for(form.number, form.name) else continue
    if store.probe(place, edit answers, edit gaps) is :file(path) {
      return Found { scheme: at, path }
    }
  }

  none
}

fn action_for(
  store: Store,
  desk: Desk,
  obstacles: Obstacles,
  form: Form,
  found: Found?,
  chosen: Str,
  edit compared: Map<Text, Sighting>,
) -> Action {
  if obstacles.twin_paths.has(form.copies[0]) { return :hold(:has_twin) }
  home = desk.schemes[0].path_for(form.number, form.name) else return :hold(:too_short)
  if found is none and not are_all_equal(store, form.copies, edit compared) {
    return :hold(:copies_differ)
  }

  if obstacles.link_targets.has(chosen) { return :hold(:linked) }
  if is_blocked(home, store.files, obstacles.folders) { return :hold(:blocked(home)) }
  :move(home, store.sighting_of(chosen))
}

// Notes how each copy looked before it was first read, since the answer lasts only while it does.
fn are_all_equal(store: Store, copies: [Text], edit compared: Map<Text, Sighting>) -> Bool {
  first = copies[0]
  for other in copies[1..] {
    sightings = [first, other].map(path => (path, store.sighting_of(path)))
    are_same = survey.have_same_bytes(store, other, first)
    for (path, sighting) in sightings { _ = compared.get_or_insert(path, sighting) }
    if not are_same { return false }
  }

  true
}

// `files` has everything but the real folders.
fn is_blocked(home: Str, files: Map<Text, Kind>, folders: Set<Text>) -> Bool {
  for at, byte in home.bytes {
    if byte == '/' and files.has(home[..at]) { return true }
  }

  files.has(home) or folders.has(home)
}
