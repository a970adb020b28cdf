// The desk's lookup, which tries each scheme in order and takes the first file that it finds.

// What's at the place where one scheme files a form.
pub type Probe =
  | no_file
  | file(path: Text)  // The path has its links resolved, so a file has just one.
  | unknown           // The system wouldn't say.

// How one copy of a form fares in the lookup. `scheme` is a position in the lookup order, from 0.
pub type Placement = reachable(scheme: Size) | hidden(behind: Text) | misplaced(found: Text?)

// Where the lookup stops for a form.
pub data Found { scheme: Size, path: Text }

fn Probe.leads_to(self, path: Str) -> Bool { self is :file(found) and found == path }

// Whether the lookup stops at this scheme, with the file at `path`.
pub spec fn stops_at(probes: [Probe], scheme: Int, path: Str) -> Bool {
  0 <= scheme < probes.size
    and probes[scheme] is :file(found)
    and found == path
    and every earlier in 0..scheme { probes[earlier] is not :file(_) }
}

pub spec fn finds_first(probes: [Probe], path: Str) -> Bool {
  any scheme in 0..probes.size { stops_at(probes, scheme, path) }
}

spec fn is_filed(probes: [Probe], path: Str) -> Bool {
  any probe in probes { probe is :file(found) and found == path }
}

// Places the copy at `path`, given one probe for each scheme. It supposes that an unknown place
// has no file, and `is_sure` says whether that could matter.
pub fn place(path: Str, probes: [Probe]) -> Placement {
  claim (result is :reachable(_)) == finds_first(probes, path)
  claim (result is :hidden(_)) == (is_filed(probes, path) and not finds_first(probes, path))
  claim (result is :misplaced(_)) == not is_filed(probes, path)
  claim match result {
    :reachable(scheme) => stops_at(probes, scheme, path)
    // A file is never said to be a spare copy of itself.
    :hidden(other) | :misplaced(some(other)) => finds_first(probes, other) and other != path
    :misplaced(none) => every probe in probes { probe is not :file(_) }
  }

  for scheme, probe in probes {
    :file(first) = probe else continue
    if first == path { return :reachable(scheme) }
    return if probes.any(later => later.leads_to(path)) {
      :hidden(first)
    } else {
      :misplaced(first)
    }
  }

  :misplaced(none)
}

// Whether the placement stands, whatever the unknown places hold.
pub fn Placement.is_sure(self, probes: [Probe]) -> Bool {
  match self {
    :reachable(_) | :hidden(_) => probes.first_where(probe => probe != :no_file) != :unknown
    :misplaced(_) => not probes.has(:unknown)
  }
}

// `seen` is the truth with some places unknown.
pub proof fn sure_placement_is_true(path: Str, seen: [Probe], truth: [Probe]) {
  require seen.size == truth.size
  require every scheme in 0..seen.size { seen[scheme] is :unknown or seen[scheme] == truth[scheme] }

  claim if place(path, seen).is_sure(seen) { place(path, seen) == place(path, truth) }
}
