// Words a survey's findings, and adds them up.
import ./escaping { escape }
import ./names { Naming }
import ./survey { Class, Finding }

// The class, the path and the reason, with tabs between them.
pub fn line_for(finding: Finding, has_twin: Bool, naming: Naming) -> Text {
  doubt = if finding.is_sure { "" } else { "unsure: " }
  twin = if has_twin { "; another form's name differs only in case" } else { "" }
  "{name_of(finding.class)}\t{escape(finding.path)}\t{doubt}{reason_for(finding, naming)}{twin}\n"
}

table name_of(class: Class) -> Str {
  :reachable(_)    => "reachable"
  :hidden(_, _)    => "hidden"
  :misplaced(_)    => "misplaced"
  :unrecognized(_) => "unrecognized"
}

fn reason_for(finding: Finding, naming: Naming) -> Text {
  match finding.class {
    :reachable(scheme) => "found by scheme {scheme + 1}"
    :hidden(first, :harmless) => "harmless, same bytes as {escape(first)}"
    :hidden(first, :linked) =>
      "same bytes as {escape(first)}, but a link with another name leads here"
    :hidden(first, :different) => "differs from {escape(first)}"
    :hidden(first, :unchecked) => "not compared with {escape(first)}"
    :misplaced(some(first)) => "the lookup finds {escape(first)}"
    :misplaced(none) => "lost, the lookup finds no copy"
    :unrecognized(:regular) => match naming.digits_in(names.file_name(finding.path)) {
      some(digits) => "its number has {digits.size.with_noun("digit", "digits")}"
      none => "no member number in its name"
    }
    :unrecognized(:link) => "a symbolic link"
    :unrecognized(:broken_link) => "a symbolic link that leads nowhere"
    :unrecognized(:special) => "a pipe, a socket or a device"
  }
}

data Totals { reachable: Int, hidden: Int, misplaced: Int, unrecognized: Int }

fn totals_of(findings: [Finding]) -> Totals {
  claim result.reachable + result.hidden + result.misplaced + result.unrecognized == findings.size

  Totals {
    reachable: findings.count(finding => finding.class is :reachable(_)),
    hidden: findings.count(finding => finding.class is :hidden(_, _)),
    misplaced: findings.count(finding => finding.class is :misplaced(_)),
    unrecognized: findings.count(finding => finding.class is :unrecognized(_)),
  }
}

fn count_of(findings: [Finding], class: Class) -> Int {
  findings.count(finding => finding.class == class)
}

pub fn summary(findings: [Finding], scheme_count: Size) -> Text {
  totals = totals_of(findings)
  by_scheme = List.filled_by(scheme_count, scheme => {
    "{count_of(findings, :reachable(scheme)).with_commas()} by scheme {scheme + 1}"
  })

  by_likeness = survey.Likeness.all.filter_map(likeness => {
    count = findings.count(finding => finding.class is :hidden(_, its) and its == likeness)
    if likeness == :linked and count == 0 { return none }  // Few stores have any.
    "{count.with_commas()} {likeness.name}"
  })

  """
    {findings.size.with_noun("file", "files")}
      {totals.reachable.with_commas()} reachable ({by_scheme.join(", ")})
      {totals.hidden.with_commas()} hidden ({by_likeness.join(", ")})
      {totals.misplaced.with_commas()} misplaced ({count_of(findings, :misplaced(none)).with_commas()} lost)
      {totals.unrecognized.with_commas()} unrecognized

    """
}
