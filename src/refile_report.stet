// Words a refile's plan, and what came of it.
import ./escaping { escape }
import ./moving { Failure }
import ./planning { Hold, Plan, Stray }
import ./pruning { Obstacle }

// The moves that recover a lost form are counted in `moved` too. `removed` counts folders, and
// is none without --prune.
pub data Tally { moved: Int = 0, recovered: Int = 0, failed: Int = 0, removed: Int? = none }

// `emptied` is none without --prune.
pub fn preview(plan: Plan, emptied: List<Text>?, linked: Set<Text>) -> Text {
  var text = ""
  for stray in plan.strays {
    text.add(match stray.action {
      :move(home, _) => line("move", stray, escape(home))
      :hold(hold) => held_line(stray, hold)
    })
  }

  var pruned = ""
  if emptied is some(folders) {
    removals = pruning.sweep(folders, folder => {
      is_linked = linked.has(folder)
      text.add(if is_linked { kept_line(folder, :linked) } else { "remove\t{escape(folder)}\n" })
      not is_linked
    })

    pruned = folder_total(removals, "to remove")
  }

  moves = plan.strays.count(stray => stray.action is :move(_, _))
  recoveries = plan.strays.count(stray => stray.action is :move(_, _) and stray.found is none)
  text
    + totals(plan, "{moves.with_commas()} to move ({recoveries.with_commas()} to recover)")
    + pruned
}

pub fn moved_line(stray: Stray, home: Str) -> Text { line("moved", stray, escape(home)) }

pub fn held_line(stray: Stray, hold: Hold) -> Text {
  line("held", stray, match hold {
    :only_in_dot_folders => "only in dot folders"
    :has_twin => "another form's name differs only in case"
    :too_short => "the number is too short"
    :copies_differ => "its copies differ"
    :linked => "a link leads here"
    :blocked(home) => "{escape(home)} is blocked"
  })
}

pub fn failed_line(stray: Stray, failure: Failure) -> Text {
  line("failed", stray, match failure {
    :copy_changed => "it has changed since the plan"
    :lookup_changed => "its form's lookup has changed since the plan"
    :blocked(home) => "{escape(home)} is blocked"
    :crosses_disks => "its home is on another disk"
    :unlike_parent(folder) => "{escape(folder)} couldn't be given its parent's mode and ACLs"
    :refused(reason) => "{reason}"
  })
}

pub fn removed_line(folder: Str) -> Text { "removed\t{escape(folder)}\n" }

pub fn kept_line(folder: Str, obstacle: Obstacle) -> Text {
  why = match obstacle {
    :changed => "it may have changed since it was emptied"
    :linked => "a link leads here"
    :moves_unsynced => "the moves couldn't be synced"
    :refused(reason) => "{reason}"
  }

  "kept\t{escape(folder)}\t{why}\n"
}

pub fn warning_for(stray: Stray) -> Text {
  "{escape(stray.chosen)} isn't at home, since the store changed during the run"
}

fn line(word: Str, stray: Stray, detail: Str) -> Text {
  "{word}\t{escape(stray.chosen)}\t{detail}\n"
}

pub fn summary(plan: Plan, tally: Tally) -> Text {
  moves = "{tally.moved.with_commas()} moved ({tally.recovered.with_commas()} recovered)"
  failures = if tally.failed > 0 { "  {tally.failed.with_commas()} failed\n" } else { "" }
  pruned = if tally.removed is some(count) { folder_total(count, "removed") } else { "" }
  totals(plan, moves) + pruned + failures
}

fn folder_total(count: Int, words: Str) -> Text {
  "  {count.with_noun("folder", "folders")} {words}\n"
}

fn totals(plan: Plan, moves: Str) -> Text {
  """
    {plan.form_count.with_noun("form", "forms")}
      {(plan.form_count - plan.strays.size).with_commas()} at home
      {moves}
      {plan.strays.count(stray => stray.action is :hold(_)).with_commas()} held

    """
}
