// A simple model of a store with links, for the tests of main. It uses none of the program's code.
import file_details
import io

// The members differ only in their zeros, and one of them has two forms.
pub table Form | file_name: Str | number: Str {
  one_digit    | "7.pdf"        | "7"
  two_digits   | "07.pdf"       | "07"
  four_digits  | "0007.pdf"     | "0007"
  second_form  | "0007-w4.pdf"  | "0007"
}

pub table Folder | prefix: Str {
  top            | ""
  one_digit      | "7/"
  two_digits     | "07/"
  four_digits    | "0007/"
  nested         | "00/07/"
  dotted         | ".old/"
  outside        | "/here/store2/"
}

pub table Era  | source: Str {
  flat         | "."
  last_two     | `{last:2}`
  first_four   | `{first:2}/{first:3-4}`
  whole_number | `{number}`
  dotted       | ".old"
}

pub table folder_for(era: Era, form: Form) -> Folder? {
  :flat         | _                         => :top
  :last_two     | :one_digit                => none
  :last_two     | _                         => :two_digits
  :first_four   | :one_digit or :two_digits => none
  :first_four   | _                         => :nested
  :whole_number | :one_digit                => :one_digit
  :whole_number | :two_digits               => :two_digits
  :whole_number | _                         => :four_digits
  :dotted       | _                         => :dotted
}

pub type Eras = List<Era> where 1 <= it.size <= 5

pub data Place { folder: Folder, form: Form }

pub fn all_places() -> List<Place> {
  Folder.all.flat_map(folder => Form.all.map(form => Place { folder, form }))
}

fn Folder.path(self) -> Text { @prefix.trim_suffix("/") }
pub fn Place.path(self) -> Text { "{@folder.prefix}{@form.file_name}" }

pub data Scan { place: Place, is_signed: Bool }

// What a store may hold besides scans. Each replaces whatever was in its place.
pub type Oddity =
  | pipe(Place)
  | link_to_copy(Place, to: Folder)
  | link_to_any_form(Place, to: Place)
  | link_to_folder(Folder, to: Folder)

// More would leave few of the scans standing.
pub type Oddities = List<Oddity> where it.size <= 6

pub type Entry = scan(is_signed: Bool) | pipe | link(Place)

pub type Model { entries: Map<Place, Entry>, folder_links: Map<Folder, Folder> }

pub fn Model.new(scans: [Scan], oddities: [Oddity]) -> Model {
  var entries = Map.of(scans, scan => (scan.place, Entry.scan(scan.is_signed)))
  var folder_links = Map<Folder, Folder>()
  for oddity in oddities {
    match oddity {
      :pipe(place) => entries[place] = :pipe
      :link_to_copy(place, folder) => entries[place] = :link(Place { ..place, folder })
      :link_to_any_form(place, target) => entries[place] = :link(target)
      :link_to_folder(:top | :outside, _) => {}
      :link_to_folder(folder, target) => folder_links[folder] = target
    }
  }

  entries.retain((place, _) => not folder_links.has(place.folder))
  Model { entries, folder_links }
}

// Returns the path from the working folder, /here.
fn on_disk(path: Str) -> Text {
  (path.strip_prefix("/here/") else "store/{path}").trim_suffix("/")
}

fn make_link(here: io.Folder, path: Str, target: Str) {
  up = "../".repeat(path.count("/"))
  file_details.make_symlink_below(here, path, "{up}{target}")
}

pub fn Model.write_to_disk(self) {
  here = io.Folder.open_to_edit(".")
  here.make_folders("store/00")
  for folder in Folder.all {
    match @folder_links.get(folder) {
      some(target) => make_link(here, on_disk(folder.prefix), on_disk(target.prefix))
      none => here.make_folders(on_disk(folder.prefix))
    }
  }

  for place, entry in @entries {
    path = on_disk(place.path())
    match entry {
      :scan(is_signed) => here.save(path, if is_signed { "x" } else { "_" })
      :pipe => {
        file_details.make_pipe("pipe", 0o600)
        here.rename("pipe", path)
      }
      :link(target) => make_link(here, path, on_disk(target.path()))
    }
  }
}

pub fn Folder.set_mode(self, mode: Int) {
  file_details.set_metadata(io.Folder.open_to_edit("."), on_disk(@prefix), mode)
}

const max_links = 40  // Linux follows no more than this in one path.

// Returns where the scan or the pipe is that this place leads to.
fn Model.follow(self, start: Place) -> Place? {
  var place = start
  for _ in 0..=max_links {
    match (@folder_links.get(place.folder), @entries.get(place)) {
      (some(folder), _) => place.folder = folder
      (none, some(:link(target))) => place = target
      (none, some(:scan(_) | :pipe)) => return place
      else => return none
    }
  }

  none
}

// Returns where the scan is that opening this place would give.
fn Model.open(self, start: Place) -> Place? {
  end = try @follow(start)
  if @entries[end] is :scan(_) { end } else { none }
}

fn Model.loops(self, start: Folder) -> Bool {
  var folder = start
  for _ in 0..=max_links { folder = @folder_links.get(folder) else return false }
  true
}

// Returns the paths of the links in the store that lead nowhere.
pub fn Model.broken_links(self) -> List<Text> {
  places = @entries.keys().filter(place => place.folder != :outside and @follow(place) is none)
  folders = Folder.all.filter(folder => @loops(folder))
  places.map(place => place.path()) + folders.map(folder => folder.path())
}

// Returns what the desk would get for each form.
pub fn Model.served(self, eras: [Era]) -> List<Entry?> {
  Form.all.map(form => {
    found = eras.filter_map(era => @open(Place { folder: try folder_for(era, form), form }))
    @entries[try found.first()]
  })
}

pub fn Model.remove(edit self, path: Str) { @entries.retain((place, _) => place.path() != path) }

pub fn Model.has_link_out(self) -> Bool {
  @folder_links.any((_, target) => target == :outside)
    or @entries.any((place, _) => place.folder != :outside and @open(place)?.folder == :outside)
}

pub fn Model.is_complete(self) -> Bool { not @has_link_out() and @broken_links().is_empty() }

// Returns the line for each file in the store, sorted.
pub fn Model.survey(self, eras: [Era]) -> List<Text> {
  places = @entries.keys().filter(place => place.folder != :outside)
  var lines = places.map(place => @line_for(place, eras))
  for folder, _ in @folder_links { lines.push(@line_for_link(folder.path())) }

  lines.sorted()
}

fn Model.line_for_link(self, path: Str) -> Text {
  ending = if @broken_links().has(path) { " that leads nowhere" } else { "" }
  "unrecognized\t{path}\ta symbolic link{ending}"
}

fn Model.has_alias(self, place: Place) -> Bool {
  @entries.any((other, _) => {
    other.form != place.form and other.folder != :outside and @open(other) == place
  })
}

fn Model.line_for(self, place: Place, eras: [Era]) -> Text {
  path = place.path()
  if @entries[place] is :link(_) { return @line_for_link(path) }
  if @entries[place] is :pipe { return "unrecognized\t{path}\ta pipe, a socket or a device" }

  tried = eras.map(era => @open(Place { ..place, folder: try folder_for(era, place.form) }))
  for position, found in tried {
    first = found else continue
    if first == place { return "reachable\t{path}\tfound by scheme {position + 1}" }
    if not tried.has(place) { return "misplaced\t{path}\tthe lookup finds {first.path()}" }
    if @entries[first] != @entries[place] { return "hidden\t{path}\tdiffers from {first.path()}" }
    if @has_alias(place) {
      return "hidden\t{path}\tsame bytes as {first.path()}, but a link with another name leads here"
    }

    return "hidden\t{path}\tharmless, same bytes as {first.path()}"
  }

  "misplaced\t{path}\tlost, the lookup finds no copy"
}

// Returns the forms that have a scan in the store.
pub fn Model.forms(self) -> List<Form> {
  Form.all.filter(form => @entries.any((place, entry) => {
    place.form == form and place.folder != :outside and entry is :scan(_)
  }))
}

// What a refile does about a form that isn't at home.
pub data Decision { chosen: Place, is_lost: Bool, verdict: Verdict }
pub type Verdict = move(home: Place) | held(reason: Text)

// Returns a decision for each form that isn't at home, in order of name.
pub fn Model.plan(self, eras: [Era]) -> List<Decision> {
  @forms().sorted_by(form => form.file_name).filter_map(form => @decide(form, eras))
}

fn Model.decide(self, form: Form, eras: [Era]) -> Decision? {
  tried = eras.map(era => @open(Place { folder: try folder_for(era, form), form }))
  if tried[0] is not none { return none }

  copies = @entries.keys()
    .filter(place => place.form == form and place.folder != :outside)
    .filter(place => @entries[place] is :scan(_))
    .sorted_by(place => place.path().replace("/", " "))  // A folder's files are listed together.
  found = tried.filter_map(place => place).first()
  in_the_open = copies.filter(place => place.folder != :dotted)
  chosen = found else in_the_open.first() else copies[0]
  is_linked = @entries.any((place, entry) => {
    place.folder != :outside and entry is :link(_) and @open(place) == chosen
  })

  verdict: Verdict = match folder_for(eras[0], form).map(folder => Place { folder, form }) {
    _ if found is none and in_the_open.is_empty() => :held("only in dot folders")
    none => :held("the number is too short")
    some(_) if found is none and copies.any(other => @entries[other] != @entries[chosen]) =>
      :held("its copies differ")
    some(_) if is_linked => :held("a link leads here")
    some(home) if @entries.has(home) or @folder_links.has(home.folder) =>
      :held("{home.path()} is blocked")
    some(home) => :move(home)
  }

  Decision { chosen, is_lost: found is none, verdict }
}

pub fn Decision.line(self) -> Text {
  match @verdict {
    :move(home) => "move\t{@chosen.path()}\t{home.path()}\n"
    :held(reason) => "held\t{@chosen.path()}\t{reason}\n"
  }
}

pub fn Model.move(edit self, from: Place, to: Place) {
  @entries[to] = @entries[from]
  @remove(from.path())
}

pub fn Model.where_links_lead(self) -> List<Place?> {
  all_places()
    .filter(place => place.folder != :outside and @entries.get(place) is some(:link(_)))
    .map(place => @follow(place))
}

// Returns the store's real folders, deepest first and then in order.
pub fn Model.folders(self) -> List<Text> {
  paths: List<Text> = ["00/07", ".old", "00", "0007", "07", "7"]
  paths.filter(path => not @folder_links.any((folder, _) => folder.path() == path))
}

// Whether the folder held something before the moves, and `after` them has nothing in it but
// folders that are removed.
fn Model.is_emptied(self, path: Str, after: Model) -> Bool {
  if path == "00" { return @is_removed("00/07", after) }
  @entries.any((place, _) => place.folder.path() == path)
    and not after.entries.any((place, _) => place.folder.path() == path)
}

fn Model.is_removed(self, path: Str, after: Model) -> Bool {
  @is_emptied(path, after) and not @folder_links.any((_, target) => target.path() == path)
}

// Returns each emptied folder, and whether it's removed. It's kept if a link leads to it.
pub fn Model.pruned(self, plan: [Decision]) -> List<(Text, Bool)> {
  var after = copy self
  for decision in plan {
    if decision.verdict is :move(home) { after.move(decision.chosen, home) }
  }

  @folders().filter(path => @is_emptied(path, after)).map(path => (path, @is_removed(path, after)))
}
