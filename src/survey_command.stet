// Runs `buckets survey`.
import io
import ./desk { Desk }
import ./gaps { Gap }
import ./listing
import ./outcome { Outcome, conclude }
import ./store { store_stood_still }
import ./survey
import ./survey_report
import ./twins

spec fn holds_nothing_out_of_reach(class: survey.Class) -> Bool {
  class is :reachable(_) | :hidden(_, :harmless) | :unrecognized(:link | :special)
}

pub fn run(folder: Path, desk: Desk, lists_all: Bool) -> Outcome {
  // A survey that couldn't see everything says so.
  claim if succeeds and result != :incomplete {
    listing.walk_saw_everything() and every survey.class_files(_, _, _) returned findings {
      every finding in findings { finding.is_settled() }
    }
  }

  // So does one whose folders changed, up to the end of its reading.
  claim if succeeds and result != :incomplete { store_stood_still() }
  claim before survey.class_files(_, _, _) { store.Store.check_folders never called }

  // Otherwise, it's clean just if the store has no twins, and the desk can reach all that it holds.
  claim if succeeds and result != :incomplete {
    any survey.class_files(_, _, _) returned findings {
      any store.scan(_, _) returned scanned {
        is_clean = twins.are_absent(scanned.listing.files, desk.naming)
          and every finding in findings { holds_nothing_out_of_reach(finding.class) }
        result == if is_clean { :clean } else { :needs_attention }
      }
    }
  }

  // It's never clean while two forms' names differ only in case.
  claim if succeeds and result == :clean {
    any store.scan(_, _) returned scanned { twins.are_absent(scanned.listing.files, desk.naming) }
  }

  var gaps = List<Gap>()
  scanned = store.scan(folder, edit gaps)
  twin_paths = twins.paths_in(scanned.listing.files, desk.naming)
  findings = survey.class_files(scanned, desk, edit gaps)
  scanned.check_folders(edit gaps)
  io.with_stdout(add => {
    for finding in findings {
      has_twin = twin_paths.has(finding.path)
      if lists_all or has_twin or not finding.is_sure or finding.class is not :reachable(_) {
        add(survey_report.line_for(finding, has_twin, desk.naming))
      }
    }

    add(survey_report.summary(findings, desk.schemes.size))
  })

  has_trouble = findings.any(finding => survey.needs_attention(finding.class))
  conclude(gaps, has_trouble or not twin_paths.is_empty())
}
