// Says what's at a place that the lookup tries. Most answers come from the listing, and the system
// is asked only about paths that the walk couldn't follow.
part of store

// What the system said was at each path that the walk couldn't follow.
pub type Answers = Map<Text, Probe>

pub spec fn keeps_answers(earlier: Answers, later: Answers) -> Bool {
  every path: Text {
    not earlier.has(path) or later.get(path) == earlier.get(path)
  }
}

pub spec fn are_all_known(answers: Answers) -> Bool {
  every path: Text { answers.get(path) != :unknown }
}

// What the walk or the system found at this path, or none if the system has yet to be asked.
pub spec fn Store.seen_at(self, path: Str, answers: Answers) -> Probe? {
  if not @listing.was_walked_to(path) { return answers.get(path) }
  if @listing.files.get(path) == :regular { :file(path) } else { :no_file }
}

// Returns what the desk's software would find if it opened this path. The system is asked about a
// path only once, since a different answer could make a second copy of its form reachable.
pub fn Store.probe(self, path: Str, edit answers: Answers, edit gaps: List<Gap>) -> Probe {
  claim @seen_at(path, answers) == result
  claim keeps_answers(old answers, answers)
  claim if gaps.is_empty() {
    (old gaps).is_empty() and if are_all_known(old answers) { are_all_known(answers) }
  }

  if @listing.was_walked_to(path) {
    return if @listing.files.get(path) == :regular { :file(path) } else { :no_file }
  }

  answers.get_or_insert_by(path, () => @ask_system(path, edit gaps))
}

fn Store.ask_system(self, path: Str, edit gaps: List<Gap>) -> Probe {
  if @probe_by_target(path) is some(probe) { return probe }

  found = @file_now_at(path) catch e {
    gaps.push(:unreadable(e))
    return :unknown
  }

  :file(found else return :no_file)
}

// The runtime follows links itself, to enforce the limit on edits, and that's slow. So this starts
// from where the walk found a link to lead. It returns none for anything but a plain answer.
fn Store.probe_by_target(self, path: Str) -> Probe? {
  direct = try @listing.with_link_replaced(path)
  if not @listing.was_walked_to(direct) { return none }
  if is_too_long(@site.root.system_path(path)) or is_too_long(@site.root.system_path(direct)) {
    return none
  }

  if @listing.files.get(direct) == :regular { return :file(direct) }

  followed = links.follow(@site.root.system_path(direct)) catch _ { return none }
  if followed is none { :no_file } else { none }
}

// Like a probe, but for the disk as it is now. Returns the path of the file that's found.
pub fn Store.file_now_at(self, path: Str) -> Text? {
  some((:file, target)) = links.follow(@site.root.system_path(path)) else return none
  @site.root.relative(target) else target
}
