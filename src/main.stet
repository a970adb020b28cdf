// The command line of `buckets`, which surveys a store of forms that are filed by member number.
import cli
import file_details
import io
import system
import unix
import ./desk { Desk }
import ./gaps { Gap }
import ./listing
import ./moving { Mover }
import ./names { Naming }
import ./outcome { Outcome, conclude, report_incomplete }
import ./planning { Plan, Pruning, Stray }
import ./pruning { emptied_folders, is_below, sweep }
import ./refile_report
import ./schemes { Scheme }
import ./site { Site }
import ./store { Store, store_stood_still }
import ./survey
import ./survey_command
import ./trial_command

// Only `refile --apply` ever changes the store, or any other file.
claim never uses files except [files.read, apply_plan]

claim before apply_plan(_, _, _, _) {
  any cli.read<Options>(_, _, _, _, _) returned options {
    options.command is :refile(_, _, refile_options) and refile_options.apply
  }
}

// It removes one of the store's own folders only with --prune.
claim before Mover.remove_folder(_, _, _) {
  any cli.read<Options>(_, _, _, _, _) returned options {
    options.command is :refile(_, _, refile_options) and refile_options.prune
  }
}

// Surveys a store of forms that are filed in folders by member number.
//
// A SCHEME is a folder's path with fields for digits. For the member 0012345:
//   {first:2}/{first:3-4}  is 00/12
//   new/{last:2}           is new/45
//   {number}               is 0012345
//   .                      is the top of the store
data Options {
  prefix: Text = "",    // what comes before the number in a form's name
  digits: List<Count>,  // accept only member numbers of this length
  command: Command,
}

type Command =
  // class every file, given the schemes in lookup order
  | survey(store: cli.File, scheme: SchemeSources, SurveyOptions)
  // show how full each proposed scheme's folders would be
  | trial(store: cli.File, scheme: SchemeSources, TrialOptions)
  // move every form to its place under the first scheme
  | refile(store: cli.File, scheme: SchemeSources, RefileOptions)

data SurveyOptions {
  all: Bool,  // list the reachable files too
}

data TrialOptions {
  top: Count = 3,  // how many of the fullest folders to name
}

data RefileOptions {
  apply: Bool,  // make the moves, and don't just print the plan
  prune: Bool,  // remove the folders that the moves empty
}

type Count = Int where it >= 1
type SchemeSources = List<Text> where it.size > 0

Options is cli.Cli { command as "COMMAND" }
SurveyOptions is cli.Cli { all as "-a --all" }
TrialOptions is cli.Cli
RefileOptions is cli.Cli

type BadScheme { source: Text, mistake: schemes.Mistake }

fn parse_schemes(sources: [Text]) -> List<Scheme> {
  claim if succeeds { result.map(scheme => scheme.source) == sources }

  sources.map(source => schemes.parse(source) catch mistake { fail BadScheme { source, mistake } })
}

spec fn has_moved(stray: Stray) -> Bool {
  stray.action is :move(home, _) and io.Folder.rename_new(_, stray.chosen, home) returned _
}

spec fn have_all_moved(strays: [Stray]) -> Bool {
  every stray in strays { has_moved(stray) }
}

spec fn has_moved_out_of(folder: Str, strays: [Stray]) -> Bool {
  any stray in strays { has_moved(stray) and is_below(stray.chosen, folder) }
}

// Whether this run has moved every file that the scan listed below the folder, and some file from
// below each folder there, so that none of them was empty to begin with.
spec fn has_emptied(folder: Str, scanned: Store, strays: [Stray]) -> Bool {
  has_moved_out_of(folder, strays)
    and (every path in scanned.listing.folder_paths() {
      if is_below(path, folder) { has_moved_out_of(path, strays) }
    })
    and every path, _ in scanned.listing.files {
      if is_below(path, folder) {
        any stray in strays { has_moved(stray) and stray.chosen == path }
      }
    }
}

fn run_refile(folder: Path, desk: Desk, options: RefileOptions) -> Outcome {
  // Nothing moves unless the walk and the plan saw everything, and the folders stood still for
  // both.
  claim before apply_plan(_, _, _, _) {
    listing.walk_saw_everything()
      and store_stood_still()
      and every planning.plan_for(_, _, _, its_gaps) returned _ { its_gaps.is_empty() }
  }

  claim before planning.plan_for(_, _, _, _) { store.Store.check_folders never called }

  // It's clean only if each form that the plan found away from home has been moved.
  claim if succeeds and result == :clean {
    any planning.plan_for(_, _, _, its_gaps) returned plan {
      its_gaps.is_empty() and have_all_moved(plan.strays)
    }
  }

  var gaps = List<Gap>()
  scanned = store.scan(folder, edit gaps)
  plan = planning.plan_for(scanned, desk, options.prune, edit gaps)
  scanned.check_folders(edit gaps)
  if not gaps.is_empty() { return report_incomplete(gaps) }
  if options.apply { return apply_plan(folder, scanned, desk, plan) }

  io.write_stdout(refile_report.preview(scanned, plan))
  if plan.strays.is_empty() { :clean } else { :needs_attention }
}

// Each line is written before the next change, so this stops as soon as the output is lost.
fn apply_plan(folder: Path, scanned: Store, desk: Desk, plan: Plan) -> Outcome {
  // No file is written, removed or replaced.
  claim never uses files except [
    files.read,
    io.Folder.open_to_edit,
    system.Fs.mkdir,
    io.Folder.remove_folder_if_empty,
    file_details.set_metadata,
    unix.FileControl.set_attribute,
    io.Folder.rename_new,
    io.Folder.sync_all,
  ]

  // Only the plan's moves are tried.
  claim before Mover.move(_, moved, to, _) {
    plan.strays.has(moved) and moved.action is :move(home, _) and home == to
  }

  claim if succeeds and result == :clean { have_all_moved(plan.strays) }

  // Apart from a move's own draft, the only folders that go are those that this run has emptied.
  claim never uses io.Folder.remove_folder_if_empty except [Mover.move, Mover.remove_folder]
  claim before Mover.remove_folder(_, pruned, its_pruning) {
    plan.pruning == its_pruning and has_emptied(pruned, scanned, plan.strays)
  }

  var mover = Mover(folder, scanned, desk, plan), tally = refile_report.Tally {}
  var unmoved = Set<Text>()
  for at, stray in plan.strays {
    invariant tally.moved <= at and if tally.moved == at { have_all_moved(plan.strays[..at]) }
    invariant every done in plan.strays[..at] {
      if done.action is :move(_, _) { unmoved.has(done.chosen) or has_moved(done) }
    }

    io.write_stdout(match stray.action {
      :hold(hold) => refile_report.held_line(stray, hold)
      :move(home, sighting) => if mover.move(stray, home, sighting) is some(failure) {
        tally.failed += 1
        unmoved.add(stray.chosen)
        refile_report.failed_line(stray, failure)
      } else {
        tally.count_move(stray)
        refile_report.moved_line(stray, home)
      }
    })
  }

  var is_synced = true
  mover.sync() catch e {
    io.print_error("buckets: couldn't sync {e}")
    is_synced = false
  }

  if plan.pruning is some(pruning) {
    emptied = emptied_folders(scanned, plan.strays, unmoved)
    tally.removed = remove_folders(edit mover, emptied, pruning)
  }

  io.write_stdout(refile_report.summary(plan, tally, :past))
  if tally.failed > 0 or not is_synced { return :incomplete }
  if tally.moved == plan.strays.size { :clean } else { :needs_attention }
}

// Returns how many have gone.
fn remove_folders(edit mover: Mover, emptied: [Text], pruning: Pruning) -> Int {
  claim before Mover.remove_folder(_, folder, its_pruning) {
    emptied.has(folder) and its_pruning == pruning
  }

  removed = sweep(emptied, folder => {
    removal = mover.remove_folder(folder, pruning)
    match removal {
      :removed => io.write_stdout(refile_report.removed_line(folder))
      :kept(obstacle) => io.write_stdout(refile_report.kept_line(folder, obstacle))
      :not_emptied => {}
    }

    removal == :removed
  })

  // A folder that comes back after a power cut is no failure, any more than one that's kept.
  if removed > 0 {
    mover.sync() catch e { io.print_error("buckets: couldn't sync {e}") }
  }

  removed
}

// During the moves, the desk may have filed a form away from home, or the store may have been
// replaced. An old scheme may be retired on this run's word.
fn look_again(site: Site, desk: Desk) -> Outcome {
  claim if succeeds and result == :clean {
    listing.walk_saw_everything()
      and store_stood_still()
      and any planning.plan_for(_, _, _, its_gaps) returned plan {
        its_gaps.is_empty() and plan.strays.is_empty()
      }
  }

  var gaps = List<Gap>()
  folder = site.locate()
  scanned = store.scan(folder, edit gaps)
  strays = planning.plan_for(scanned, desk, false, edit gaps).strays
  scanned.check_folders(edit gaps)
  if gaps.is_empty() and site.locate().display() != folder.display() {
    gaps.push(:changed(site.root.path()))
  }

  for stray in strays {
    io.print_error("buckets: {refile_report.warning_for(stray)}")
  }

  conclude(gaps, not strays.is_empty())
}

fn run(options: Options) -> Outcome {
  // A survey uses the naming and the schemes that were typed, in that order.
  claim before survey.class_files(_, desk, _) {
    options.command is :survey(_, sources, _)
      and desk.schemes.map(scheme => scheme.source) == sources
      and desk.naming == Naming { prefix: options.prefix, digit_counts: options.digits }
  }

  // So does a trial.
  claim before trial_command.run(_, its_naming, proposals, _) {
    options.command is :trial(_, sources, _)
      and proposals.map(scheme => scheme.source) == sources
      and its_naming == Naming { prefix: options.prefix, digit_counts: options.digits }
  }

  // And so does a refile.
  claim before planning.plan_for(_, desk, _, _) {
    options.command is :refile(_, sources, _)
      and desk.schemes.map(scheme => scheme.source) == sources
      and desk.naming == Naming { prefix: options.prefix, digit_counts: options.digits }
  }

  claim if succeeds and result == :clean and options.command is :refile(_, _, its_options) {
    run_refile returned :clean
      and if its_options.apply {
        look_again returned :clean and last Site.has_moved returned false
      }
  }

  naming = Naming { prefix: options.prefix, digit_counts: options.digits }
  match options.command {
    :survey(folder, sources, survey_options) => survey_command.run(
      folder.path(),
      Desk { naming, schemes: parse_schemes(sources) },
      survey_options.all,
    )
    :trial(folder, sources, trial_options) =>
      trial_command.run(folder.path(), naming, parse_schemes(sources), trial_options.top)
    :refile(folder, sources, refile_options) => {
      desk = Desk { naming, schemes: parse_schemes(sources) }
      if not refile_options.apply { return run_refile(folder.path(), desk, refile_options) }

      site = Site(folder.path())
      var outcome = run_refile(folder.path(), desk, refile_options)
      if outcome == :clean { outcome = look_again(site, desk) }
      if outcome == :incomplete or not site.has_moved() { return outcome }
      report_incomplete([:changed(site.root.path())])
    }
  }
}

fn main() -> u8 {
  options = cli.read<Options>("buckets") catch e { return cli.report(e) }
  outcome = run(options) catch failure {
    message = match failure {
      BadScheme(bad) => "in the scheme \"{bad.source}\", {bad.mistake.message}"
      io.Error(e) => "{e}"
    }

    return io.report(Outcome.failed.exit_code, "buckets: {system.unquoted_line(message)}")
  }

  outcome.exit_code
}
