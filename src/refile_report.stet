// Words a refile's plan, and what came of it.
import ./escaping { escape }
import ./moving { Failure }
import ./planning { Hold, Plan, Stray }
import ./pruning { KeepReason, emptied_folders, sweep }
import ./store { Store }

// What a refile has done, or would do. The moves that recover a lost form are counted in `moved`
// too, and `removed` counts folders.
pub data Tally { moved: Int = 0, recovered: Int = 0, failed: Int = 0, removed: Int = 0 }

pub fn Tally.count_move(edit self, stray: Stray) {
  @moved += 1
  if stray.found is none { @recovered += 1 }
}

pub table Tense | moved: Str | recovered: Str | removed: Str {
  future        | "to move"  | "to recover"   | "to remove"
  past          | "moved"    | "recovered"    | "removed"
}

pub fn preview(store: Store, plan: Plan) -> Text {
  var text = "", tally = Tally {}
  for stray in plan.strays {
    text.add(match stray.action {
      :hold(hold) => held_line(stray, hold)
      :move(home, _) => {
        tally.count_move(stray)
        line("move", stray, escape(home))
      }
    })
  }

  if plan.pruning is some(pruning) {
    tally.removed = sweep(emptied_folders(store, plan.strays), folder => {
      is_needed = pruning.needed_by_links.has(folder)
      text.add(
        if is_needed { kept_line(folder, :needed_by_link) } else { "remove\t{escape(folder)}\n" }
      )
      not is_needed
    })
  }

  text + summary(plan, tally, :future)
}

pub fn moved_line(stray: Stray, home: Str) -> Text { line("moved", stray, escape(home)) }

pub fn held_line(stray: Stray, hold: Hold) -> Text {
  line("held", stray, match hold {
    :only_in_dot_folders => "only in dot folders"
    :has_twin => "another form's name differs only in case"
    :too_short => "the number is too short"
    :copies_differ => "its copies differ"
    :linked => "a link leads here"
    :blocked(home) => "{escape(home)} is blocked"
  })
}

pub fn failed_line(stray: Stray, failure: Failure) -> Text {
  line("failed", stray, match failure {
    :copy_changed => "it has changed since the plan"
    :lookup_changed => "its form's lookup has changed since the plan"
    :blocked(home) => "{escape(home)} is blocked"
    :crosses_disks => "its home is on another disk"
    :unlike_parent(folder) => "{escape(folder)} couldn't be given its parent's mode and ACLs"
    :refused(reason) => "{reason}"
  })
}

pub fn removed_line(folder: Str) -> Text { "removed\t{escape(folder)}\n" }

pub fn kept_line(folder: Str, keep_reason: KeepReason) -> Text {
  why = match keep_reason {
    :changed => "it may have changed since it was emptied"
    :needed_by_link => "a link leads here"
    :moves_unsynced => "the moves couldn't be synced"
    :refused(reason) => "{reason}"
  }

  "kept\t{escape(folder)}\t{why}\n"
}

pub fn warning_for(stray: Stray) -> Text {
  "{escape(stray.chosen)} isn't at home, since the store changed during the run"
}

fn line(word: Str, stray: Stray, detail: Str) -> Text {
  "{word}\t{escape(stray.chosen)}\t{detail}\n"
}

pub fn summary(plan: Plan, tally: Tally, tense: Tense) -> Text {
  var text = """
    {plan.form_count.with_noun("form", "forms")}
      {(plan.form_count - plan.strays.size).with_commas()} at home
      {tally.moved.with_commas()} {tense.moved} ({tally.recovered.with_commas()} {tense.recovered})
      {plan.strays.count(stray => stray.action is :hold(_)).with_commas()} held

    """
  if plan.pruning is not none {
    text.add("  {tally.removed.with_noun("folder", "folders")} {tense.removed}\n")
  }

  if tally.failed > 0 { text.add("  {tally.failed.with_commas()} failed\n") }
  text
}
