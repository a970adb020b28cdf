// Words a refile's plan.
import ./escaping { escape }
import ./planning { Hold, Plan, Stray }

pub fn preview(plan: Plan) -> Text {
  var text = ""
  for stray in plan.strays {
    text.add(match stray.action {
      :move(home) => line("move", stray, escape(home))
      :hold(hold) => line("held", stray, reason_for(hold))
    })
  }

  moves = plan.strays.count(stray => stray.action is :move(_))
  recoveries = plan.strays.count(stray => stray.action is :move(_) and stray.found is none)
  text + summary(plan, "{moves.with_commas()} to move ({recoveries.with_commas()} to recover)")
}

fn line(word: Str, stray: Stray, detail: Str) -> Text {
  "{word}\t{escape(stray.chosen)}\t{detail}\n"
}

fn reason_for(hold: Hold) -> Text {
  match hold {
    :has_twin => "another form's name differs only in case"
    :too_short => "the number is too short"
    :copies_differ => "its copies differ"
    :linked => "a link leads here"
    :blocked(home) => "{escape(home)} is blocked"
  }
}

fn summary(plan: Plan, moves: Str) -> Text {
  """
    {plan.form_count.with_noun("form", "forms")}
      {(plan.form_count - plan.strays.size).with_commas()} at home
      {moves}
      {plan.strays.count(stray => stray.action is :hold(_)).with_commas()} held

    """
}
