// Plans a refile: which copy of each form moves to its place under the first scheme, its home.
import system
import ./comparing { have_same_bytes }
import ./desk { Desk, form_at }
import ./gaps { Gap }
import ./listing { Kind }
import ./lookup { Found }
import ./names { MemberNumber, Naming }
import ./root { is_outside }
import ./stamps { Sighting }
import ./store { Answers, Store, keeps_answers }
import ./twins

// The copies are in the order that a survey lists them.
data Form { name: Text, number: MemberNumber, copies: List<Text> }

pub type Hold =
  | only_in_dot_folders
  | has_twin
  | too_short
  | copies_differ
  | linked
  | blocked(home: Text)

pub type Action = move(home: Text, sighting: Sighting) | hold(Hold)

// A form that isn't at home. It's lost if `found` is none.
pub data Stray { name: Text, number: MemberNumber, found: Found?, chosen: Text, action: Action }

pub data Plan {
  form_count: Size,
  strays: List<Stray>,  // in byte order of their names
  pruning: Pruning?,    // none without --prune
}

// The folders that the moves empty are to go, apart from those that a link leads to or through.
pub data Pruning { needed_by_links: Set<Text> }

// What else in the store can stand in a move's way.
data Obstacles { twin_paths: Set<Text>, link_targets: Set<Text>, folders: Set<Text> }

// Whether the walk saw nothing but real folders at this path, and on the way to it.
spec fn has_no_file_along(path: Str, files: Map<Text, Kind>) -> Bool {
  every end in 0..=path.size {
    if end == path.size or path[end] == '/' { not files.has(path[..end]) }
  }
}

// Whether a name that has a slash after it begins with a dot.
spec fn has_dot_folder(path: Str) -> Bool {
  any start in 0..path.size {
    path[start] == '.'
      and (start == 0 or path[start - 1] == '/')
      and any end in start..path.size { path[end] == '/' }
  }
}

// Whether every link was followed, and `targets` has each file that one led to.
spec fn has_all_targets(targets: Set<Text>, store: Store, answers: Answers) -> Bool {
  every link, kind in store.listing.files {
    if kind == :link {
      store.seen_at(link, answers) is some(seen) and if seen is :file(path) { targets.has(path) }
    }
  }
}

// Whether the lookup stops at `found`, by what was seen at each scheme's place up to there.
spec fn is_first_found(
  found: Found?,
  name: Str,
  number: MemberNumber,
  store: Store,
  desk: Desk,
  answers: Answers,
) -> Bool {
  opaque
  end = found?.scheme else desk.schemes.size
  end <= desk.schemes.size
    and (every at in 0..end {
      if desk.schemes[at].path_for(number, name) is some(place) {
        store.seen_at(place, answers) is some(:no_file | :unknown)
      }
    })
    and if found is some(first) {
      end < desk.schemes.size
        and desk.schemes[end].path_for(number, name) is some(place)
        and store.seen_at(place, answers) == :file(first.path)
    }
}

spec fn were_found_equal(copies: [Text]) -> Bool {
  every at in 1..copies.size { have_same_bytes(_, copies[at], copies[0]) returned true }
}

// Whether the copy that's chosen is the one that the desk gets, if it gets any, and whether a move
// would take it to its place under the first scheme, with nothing in the way and no link to break.
spec fn Stray.is_sound(self, store: Store, desk: Desk, answers: Answers) -> Bool {
  desk.naming.number_in(@name) == @number
    and is_first_found(@found, @name, @number, store, desk, answers)
    and (if @found is some(first) { @chosen == first.path })
    and if @action is :move(home, _) {
      desk.schemes.size > 0
        and desk.schemes[0].path_for(@number, @name) == home
        and has_no_file_along(home, store.listing.files)
        and every link, kind in store.listing.files {
          if kind == :link {
            store.seen_at(link, answers) is some(seen) and seen != :file(@chosen)
          }
        }
    }
}

spec fn is_at_home(name: Str, store: Store, desk: Desk, answers: Answers) -> Bool {
  desk.naming.number_in(name) is some(number)
    and desk.schemes.size > 0
    and desk.schemes[0].path_for(number, name) is some(home)
    and store.seen_at(home, answers) is some(:file(_))
}

spec fn overlooks_no_form(strays: [Stray], store: Store, desk: Desk, answers: Answers) -> Bool {
  every path, kind in store.listing.files {
    name = names.file_name(path)
    if kind == :regular and desk.naming.number_in(name) is not none {
      is_at_home(name, store, desk, answers) or any stray in strays { stray.name == name }
    }
  }
}

// The plan is only good if there are no gaps.
pub fn plan_for(store: Store, desk: Desk, should_prune: Bool, edit gaps: List<Gap>) -> Plan {
  claim if gaps.is_empty() { (old gaps).is_empty() }
  claim if result.pruning is not none { should_prune }
  claim any answers: Answers {
    every stray in result.strays { stray.is_sound(store, desk, answers) }
  }

  // A lost form is never taken out of a dot folder.
  claim every stray in result.strays {
    if stray.found is none and stray.action is :move(_, _) { not has_dot_folder(stray.chosen) }
  }

  claim if gaps.is_empty() {
    any answers: Answers { overlooks_no_form(result.strays, store, desk, answers) }
  }

  var strays = List<Stray>(), answers: Answers = Map(), compared = Map<Text, Sighting>()
  obstacles = Obstacles {
    twin_paths: twins.paths_in(store.listing.files, desk.naming),
    link_targets: link_targets(store, edit answers, edit gaps),
    folders: store.listing.folder_paths(),
  }

  forms = forms_in(store.listing.files, desk.naming)
  for _, form in forms {
    invariant has_all_targets(obstacles.link_targets, store, answers)
    invariant every stray in strays { stray.is_sound(store, desk, answers) }
    invariant if gaps.is_empty() {
      (old gaps).is_empty() and every name, _ in forms {
        _rest.has(name)
          or is_at_home(name, store, desk, answers)
          or any stray in strays { stray.name == name }
      }
    }

    found = look_up_in_scan(store, desk, form, edit answers, edit gaps)
    prove has_all_targets(obstacles.link_targets, store, answers)
    prove every stray in strays { stray.is_sound(store, desk, answers) }
    if found?.scheme == 0 { continue }

    chosen = found?.path else form.copy_to_recover()
    if is_outside(chosen) {
      // The scan has named the link that leads there, unless that led elsewhere then.
      if gaps.is_empty() { gaps.push(:changed(store.site.root.path())) }
      continue
    }

    action = action_for(store, desk, obstacles, form, found, chosen, edit compared) catch e {
      gaps.push(:unreadable(e))
      continue
    }

    planned = Stray { name: form.name, number: form.number, found, chosen, action }
    strays.push(planned)
  }

  prove if gaps.is_empty() { overlooks_no_form(strays, store, desk, answers) }
  for path, sighting in compared {
    store.fail_if_changed(path, sighting) catch e { gaps.push(:unreadable(e)) }
  }

  strays.sort_by(stray => system.raw_name_bytes(stray.name))
  pruning = if should_prune and gaps.is_empty() {
    Pruning { needed_by_links: store.folders_needed_by_links(edit gaps) }
  } else {
    none
  }

  Plan { form_count: forms.size, strays, pruning }
}

fn forms_in(files: Map<Text, Kind>, naming: Naming) -> Map<Text, Form> {
  claim every name, form in result { form.name == name and naming.number_in(name) == form.number }
  claim every path, kind in files {
    name = names.file_name(path)
    if kind == :regular and naming.number_in(name) is not none {
      result.get(name) is some(form) and form.copies.has(path)
    }
  }

  var forms = Map<Text, Form>()
  for path, kind in files {
    (name, number) = form_at(path, kind, naming) else continue
    forms.get_or_insert(name, Form { name, number, copies: [] }).copies.push(path)
  }

  forms
}

// This is in a dot folder only if they all are.
fn Form.copy_to_recover(self) -> Str {
  claim @copies.has(result)
  claim if has_dot_folder(result) {
    every path in @copies { has_dot_folder(path) }
  }

  @copies.first_where(path => not is_in_dot_folder(path)) else @copies[0]
}

fn is_in_dot_folder(path: Str) -> Bool {
  claim result == has_dot_folder(path)

  folder = names.parent_folder(path)
  for at, byte in folder.bytes {
    if byte == '.' and (at == 0 or folder[at - 1] == '/') { return true }
  }

  false
}

fn link_targets(store: Store, edit answers: Answers, edit gaps: List<Gap>) -> Set<Text> {
  claim has_all_targets(result, store, answers)

  var targets = Set<Text>()
  for path, kind in store.listing.files {
    if kind == :link and store.probe(path, edit answers, edit gaps) is :file(target) {
      targets.add(target)
    }
  }

  targets
}

// Unlike a survey, this stops at the first file, so a later place can't make the plan incomplete.
fn look_up_in_scan(
  store: Store,
  desk: Desk,
  form: Form,
  edit answers: Answers,
  edit gaps: List<Gap>,
) -> Found? {
  claim is_first_found(result, form.name, form.number, store, desk, answers)
  claim keeps_answers(old answers, answers)
  claim if gaps.is_empty() { (old gaps).is_empty() }

  desk.look_up(form.name, form.number, (_, place) => {
    if store.probe(place, edit answers, edit gaps) is :file(path) { path } else { none }
  })
}

fn action_for(
  store: Store,
  desk: Desk,
  obstacles: Obstacles,
  form: Form,
  found: Found?,
  chosen: Str,
  edit compared: Map<Text, Sighting>,
) -> Action {
  claim if succeeds and result is :move(home, _) {
    desk.schemes[0].path_for(form.number, form.name) == home
      and not obstacles.twin_paths.has(form.copies[0])
      and not obstacles.link_targets.has(chosen)
      and not obstacles.folders.has(home)
      and has_no_file_along(home, store.listing.files)
      and if found is none { were_found_equal(form.copies) and not has_dot_folder(chosen) }
  }

  if found is none and is_in_dot_folder(chosen) { return :hold(:only_in_dot_folders) }
  if obstacles.twin_paths.has(form.copies[0]) { return :hold(:has_twin) }
  home = desk.schemes[0].path_for(form.number, form.name) else return :hold(:too_short)
  if found is none and not are_all_equal(store, form.copies, edit compared) {
    return :hold(:copies_differ)
  }

  if obstacles.link_targets.has(chosen) { return :hold(:linked) }
  if is_blocked(home, store.listing.files, obstacles.folders) { return :hold(:blocked(home)) }
  :move(home, store.sighting_of(chosen))
}

// Notes how each copy looked before it was first read, since the answer lasts only while it does.
fn are_all_equal(store: Store, copies: [Text], edit compared: Map<Text, Sighting>) -> Bool {
  claim if succeeds and result { were_found_equal(copies) }

  first = copies[0]
  for at in 1..copies.size {
    other = copies[at]
    sightings = [first, other].map(path => (path, store.sighting_of(path)))
    are_same = have_same_bytes(store, other, first)
    for (path, sighting) in sightings { _ = compared.get_or_insert(path, sighting) }
    if not are_same { return false }
  }

  true
}

// `files` has everything but the real folders.
fn is_blocked(home: Str, files: Map<Text, Kind>, folders: Set<Text>) -> Bool {
  claim result == (folders.has(home) or not has_no_file_along(home, files))

  for at, byte in home.bytes {
    if byte == '/' and files.has(home[..at]) { return true }
  }

  files.has(home) or folders.has(home)
}
