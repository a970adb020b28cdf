// Gives each file in a store its class.
import ./comparing { have_same_bytes }
import ./desk { Desk, form_at }
import ./gaps { Gap }
import ./listing { Kind }
import ./lookup { Probe }
import ./names { MemberNumber }
import ./store { Answers, Store, are_all_known, keeps_answers }

// How a hidden copy compares with the one that's found first. A linked copy has the same bytes, but
// it isn't a spare: a link with another name leads to it, so it may be another form's only copy.
pub type Likeness = harmless | different | unchecked | linked

pub type Class =
  | reachable(scheme: Size)
  | hidden(behind: Text, likeness: Likeness)
  | misplaced(found: Text?)
  | unrecognized(Kind)

// Whether the file may hold something that the desk can't reach. One with an odd name may be a
// form.
pub table needs_attention(class: Class) -> Bool {
  :reachable(_)                                    => false
  :hidden(_, :harmless)                            => false
  :hidden(_, :different) or :hidden(_, :unchecked) => true
  :hidden(_, :linked)                              => true
  :misplaced(_)                                    => true
  :unrecognized(:regular)                          => true
  :unrecognized(:broken_link)                      => true
  :unrecognized(:link) or :unrecognized(:special)  => false
}

// A class isn't sure if a place that couldn't be examined might change it.
pub data Finding { path: Text, class: Class, is_sure: Bool = true }

// Whether `probes` has what was seen at each scheme's place for this form, in the desk's order.
spec fn are_probes_for(
  probes: [Probe],
  name: Str,
  store: Store,
  desk: Desk,
  answers: Answers,
) -> Bool {
  opaque
  desk.naming.number_in(name) is some(number)
    and probes.size == desk.schemes.size
    and every at in 0..probes.size {
      match desk.schemes[at].path_for(number, name) {
        some(place) => store.seen_at(place, answers) == probes[at]
        none => probes[at] == :no_file
      }
    }
}

// Whether this finding says just what the lookup's rule makes of these probes.
spec fn Finding.follows_from(self, probes: List<Probe>) -> Bool {
  placement = lookup.place(@path, probes)
  @is_sure == placement.is_sure(probes) and match placement {
    :reachable(scheme) => @class == :reachable(scheme)
    :hidden(first) => @class is :hidden(behind, _) and behind == first
    :misplaced(found) => @class == :misplaced(found)
  }
}

// A regular file with a member number is classed by the lookup, and any other is unrecognized.
spec fn Finding.is_right(self, kind: Kind, store: Store, desk: Desk, answers: Answers) -> Bool {
  name = names.file_name(@path)
  if kind != :regular or desk.naming.number_in(name) is none {
    return @class == :unrecognized(kind)
  }

  any probes: List<Probe> {
    are_probes_for(probes, name, store, desk, answers) and @follows_from(probes)
  }
}

// A hidden copy is only said to match the first, or to differ from it, if that's how they compared.
spec fn Finding.has_earned_likeness(self) -> Bool {
  match @class {
    :hidden(first, :harmless | :linked) =>
      @is_sure and have_same_bytes(_, @path, first) returned true
    :hidden(first, :different) => @is_sure and have_same_bytes(_, @path, first) returned false
    else => true
  }
}

// Whether nothing that couldn't be read has any bearing on this finding.
pub spec fn Finding.is_settled(self) -> Bool { @is_sure and @class is not :hidden(_, :unchecked) }

pub fn class_files(store: Store, desk: Desk, edit gaps: List<Gap>) -> List<Finding> {
  claim result.map(finding => finding.path) == store.listing.files.keys()
  claim any answers: Answers {
    every finding in result {
      store.listing.files.get(finding.path) is some(kind)
        and finding.is_right(kind, store, desk, answers)
    }
  }

  claim every finding in result { finding.has_earned_likeness() }
  claim if gaps.is_empty() {
    (old gaps).is_empty() and every finding in result { finding.is_settled() }
  }

  // No form has two reachable copies, however the disk changes or fails.
  claim every one in result {
    every other in result {
      if one.class is :reachable(_) and other.class is :reachable(_) and one.path != other.path {
        names.file_name(one.path) != names.file_name(other.path)
      }
    }
  }

  var findings = List<Finding>(), answers: Answers = Map()
  for path, kind in store.listing.files {
    // Answers are only ever added, so a finding stays right by the later ones.
    invariant every finding in findings {
      store.listing.files.get(finding.path) is some(its)
        and finding.is_right(its, store, desk, answers)
    }

    invariant every finding in findings { finding.has_earned_likeness() }
    invariant if gaps.is_empty() {
      (old gaps).is_empty()
        and are_all_known(answers)
        and every finding in findings { finding.is_settled() }
    }

    findings.push(class_file(store, desk, path, kind, edit answers, edit gaps))
  }

  findings
}

fn class_file(
  store: Store,
  desk: Desk,
  path: Str,
  kind: Kind,
  edit answers: Answers,
  edit gaps: List<Gap>,
) -> Finding {
  claim result.path == path
  claim result.is_right(kind, store, desk, answers)
  claim result.has_earned_likeness()
  claim keeps_answers(old answers, answers)
  claim if gaps.is_empty() {
    (old gaps).is_empty()
      and if are_all_known(old answers) { are_all_known(answers) and result.is_settled() }
  }

  (name, number) = form_at(path, kind, desk.naming)
    else return Finding { path, class: :unrecognized(kind) }

  probes = probe_places(store, desk, number, name, edit answers, edit gaps)
  class_form(store, path, probes, edit gaps)
}

// Unlike the desk, this goes on past the first file, to find the copies that it hides.
fn probe_places(
  store: Store,
  desk: Desk,
  number: MemberNumber,
  name: Str,
  edit answers: Answers,
  edit gaps: List<Gap>,
) -> List<Probe> {
  proved require desk.naming.number_in(name) == number

  claim are_probes_for(result, name, store, desk, answers)
  claim keeps_answers(old answers, answers)
  claim if gaps.is_empty() {
    (old gaps).is_empty() and if are_all_known(old answers) { are_all_known(answers) }
  }

  var probes = List.filled(desk.schemes.size, Probe.no_file)
  _ = desk.look_up(name, number, (scheme, place) => {
    probes[scheme] = store.probe(place, edit answers, edit gaps)
    none
  })

  probes
}

fn class_form(store: Store, path: Str, probes: List<Probe>, edit gaps: List<Gap>) -> Finding {
  claim result.path == path
  claim result.follows_from(probes)
  claim result.has_earned_likeness()
  claim (result.class is :reachable(_)) == lookup.finds_first(probes, path)
  claim if result.class is :hidden(first, _) { lookup.finds_first(probes, first) and first != path }
  claim if gaps.is_empty() {
    (old gaps).is_empty() and (probes.has(:unknown) or result.is_settled())
  }

  placement = lookup.place(path, probes)
  is_sure = placement.is_sure(probes)
  class: Class = match placement {
    :reachable(scheme) => :reachable(scheme)
    :hidden(first) if is_sure => :hidden(first, compare(store, path, first, edit gaps))
    :hidden(first) => :hidden(first, :unchecked)
    :misplaced(found) => :misplaced(found)
  }

  Finding { path, class, is_sure }
}

fn compare(store: Store, hidden: Str, first: Str, edit gaps: List<Gap>) -> Likeness {
  are_same = have_same_bytes(store, hidden, first) catch e {
    gaps.push(:unreadable(e))
    return :unchecked
  }

  if not are_same { return :different }
  if store.listing.linked_by_other_name.has(hidden) { :linked } else { :harmless }
}
