// Runs `buckets refile`. `apply` has the steps of a whole refile, and they follow it in order.
import file_details
import io
import system
import unix
import ./desk { Desk }
import ./gaps { Gap }
import ./listing
import ./moving { Mover }
import ./outcome { Outcome, conclude, report_incomplete }
import ./planning { Plan, Pruning, Stray }
import ./pruning { emptied_folders, is_below, sweep }
import ./refile_report { Tally }
import ./site { Site }
import ./store { Store, store_stood_still }

pub fn preview(folder: Path, desk: Desk, should_prune: Bool) -> Outcome {
  claim if succeeds and result == :clean { saw_every_form_at_home() }

  var gaps = List<Gap>()
  (scanned, plan) = scan_and_plan(folder, desk, edit gaps, should_prune)
  if not gaps.is_empty() { return report_incomplete(gaps) }

  io.write_stdout(refile_report.preview(scanned, plan))
  if plan.strays.is_empty() { :clean } else { :needs_attention }
}

pub fn apply(folder: Path, desk: Desk, should_prune: Bool) -> Outcome {
  // Nothing moves unless the walk and the plan saw everything, and the folders stood still for
  // both.
  claim before apply_plan(_, _, _, _) {
    listing.walk_saw_everything()
      and store_stood_still()
      and every planning.plan_for(_, _, _, its_gaps) returned _ { its_gaps.is_empty() }
  }

  // It's clean only after a second look, which it takes only if each form that the plan found away
  // from home has been moved.
  claim before look_again(_, _) {
    any planning.plan_for(_, _, _, its_gaps) returned plan {
      its_gaps.is_empty() and were_all_moved_home(plan.strays)
    }
  }

  claim if succeeds and result == :clean {
    apply_plan returned :clean
      and look_again returned :clean
      and last Site.has_folder_above_moved returned false
  }

  site = Site(folder)
  var gaps = List<Gap>()
  (scanned, plan) = scan_and_plan(folder, desk, edit gaps, should_prune)
  if not gaps.is_empty() { return report_incomplete(gaps) }

  var outcome = apply_plan(folder, scanned, desk, plan)
  _ = (take scanned, take plan)  // The second look needs as much memory again.
  if outcome == :clean { outcome = look_again(site, desk) }
  if outcome != :incomplete and site.has_folder_above_moved() {
    outcome = report_incomplete([:changed(site.root.path())])
  }

  outcome
}

fn scan_and_plan(
  folder: Path,
  desk: Desk,
  edit gaps: List<Gap>,
  should_prune: Bool = false,
) -> (Store, Plan) {
  claim before planning.plan_for(_, _, _, _) { Store.check_folders never called }

  scanned = store.scan(folder, edit gaps)
  plan = planning.plan_for(scanned, desk, should_prune, edit gaps)
  scanned.check_folders(edit gaps)
  (scanned, plan)
}

// Each line is written before the next change, so this stops as soon as the output is lost.
fn apply_plan(folder: Path, scanned: Store, desk: Desk, plan: Plan) -> Outcome {
  // No file is written, removed or replaced.
  claim never uses files except [
    files.read,
    io.Folder.open_to_edit,
    system.Fs.mkdir,
    io.Folder.remove_folder_if_empty,
    file_details.set_metadata,
    unix.FileControl.set_attribute,
    io.Folder.rename_new,
    io.Folder.sync_all,
  ]

  // Only the plan's moves are tried.
  claim before Mover.move(_, moved, to, _) {
    plan.strays.has(moved) and moved.action is :move(home, _) and home == to
  }

  claim if succeeds and result == :clean { were_all_moved_home(plan.strays) }

  // Apart from a move's own draft, the only folders that go are those that this run has emptied.
  claim never uses io.Folder.remove_folder_if_empty except [Mover.move, Mover.remove_folder]
  claim before Mover.remove_folder(_, pruned, its_pruning) {
    plan.pruning == its_pruning and has_emptied(pruned, scanned, plan.strays)
  }

  var mover = Mover(folder, scanned, desk, plan), unmoved = Set<Text>()
  var tally = make_moves(edit mover, plan.strays, edit unmoved)
  var is_synced = true
  mover.sync() catch e {
    io.print_error("buckets: couldn't sync {e}")
    is_synced = false
  }

  if plan.pruning is some(pruning) {
    emptied = emptied_folders(scanned, plan.strays, unmoved)
    tally.removed = remove_folders(edit mover, emptied, pruning)
  }

  io.write_stdout(refile_report.summary(plan, tally, :past))
  if tally.failed > 0 or not is_synced { return :incomplete }
  if tally.moved == plan.strays.size { :clean } else { :needs_attention }
}

// Adds the chosen copy of each move that fails to `unmoved`.
fn make_moves(edit mover: Mover, strays: [Stray], edit unmoved: Set<Text>) -> Tally {
  var tally = Tally {}
  for at, stray in strays {
    invariant tally.moved <= at and if tally.moved == at { were_all_moved_home(strays[..at]) }
    invariant every done in strays[..at] {
      if done.action is :move(_, _) { unmoved.has(done.chosen) or was_moved_home(done) }
    }

    io.write_stdout(match stray.action {
      :hold(hold) => refile_report.held_line(stray, hold)
      :move(home, sighting) => match mover.move(stray, home, sighting) {
        :moved => {
          tally.count_move(stray)
          refile_report.moved_line(stray, home)
        }
        :failed(failure) => {
          tally.failed += 1
          unmoved.add(stray.chosen)
          refile_report.failed_line(stray, failure)
        }
      }
    })
  }

  tally
}

// Returns how many have gone.
fn remove_folders(edit mover: Mover, emptied: [Text], pruning: Pruning) -> Int {
  claim before Mover.remove_folder(_, folder, its_pruning) {
    emptied.has(folder) and its_pruning == pruning
  }

  removed = sweep(emptied, folder => {
    removal = mover.remove_folder(folder, pruning)
    match removal {
      :removed => io.write_stdout(refile_report.removed_line(folder))
      :kept(reason) => io.write_stdout(refile_report.kept_line(folder, reason))
      :not_emptied => {}
    }

    removal == :removed
  })

  // A folder that comes back after a power cut is no failure, any more than one that's kept.
  if removed > 0 {
    mover.sync() catch e { io.print_error("buckets: couldn't sync {e}") }
  }

  removed
}

// During the moves, the desk may have filed a form away from home, or the store may have been
// replaced. An old scheme may be retired on this run's word.
fn look_again(site: Site, desk: Desk) -> Outcome {
  claim if succeeds and result == :clean { saw_every_form_at_home() }

  var gaps = List<Gap>()
  folder = site.locate()
  (_, plan) = scan_and_plan(folder, desk, edit gaps)
  if gaps.is_empty() and site.locate().display() != folder.display() {
    gaps.push(:changed(site.root.path()))
  }

  for stray in plan.strays {
    io.print_error("buckets: {refile_report.warning_for(stray)}")
  }

  conclude(gaps, not plan.strays.is_empty())
}

spec fn saw_every_form_at_home() -> Bool {
  listing.walk_saw_everything()
    and store_stood_still()
    and any planning.plan_for(_, _, _, its_gaps) returned plan {
      its_gaps.is_empty() and plan.strays.is_empty()
    }
}

spec fn was_moved_home(stray: Stray) -> Bool {
  stray.action is :move(home, _) and io.Folder.rename_new(_, stray.chosen, home) returned _
}

spec fn were_all_moved_home(strays: [Stray]) -> Bool {
  every stray in strays { was_moved_home(stray) }
}

spec fn was_any_moved_out_of(folder: Str, strays: [Stray]) -> Bool {
  any stray in strays { was_moved_home(stray) and is_below(stray.chosen, folder) }
}

// Whether this run has moved every file that the scan listed below the folder, and some file from
// below each folder there, so that none of them was empty to begin with.
spec fn has_emptied(folder: Str, scanned: Store, strays: [Stray]) -> Bool {
  was_any_moved_out_of(folder, strays)
    and (every path in scanned.listing.folder_paths() {
      if is_below(path, folder) { was_any_moved_out_of(path, strays) }
    })
    and every path, _ in scanned.listing.files {
      if is_below(path, folder) {
        any stray in strays { was_moved_home(stray) and stray.chosen == path }
      }
    }
}
