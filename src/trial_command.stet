// Runs `buckets trial`.
import io
import ./crowding
import ./crowding_report
import ./gaps { Gap }
import ./listing
import ./names { Naming }
import ./outcome { Outcome, conclude }
import ./schemes { Scheme }
import ./store { store_stood_still }

pub fn run(folder: Path, naming: Naming, proposals: [Scheme], top: Int) -> Outcome {
  claim if succeeds and result != :incomplete {
    listing.walk_saw_everything() and store_stood_still()
  }

  // Each scheme is measured on the numbers just as they were read from the scanned files' names.
  claim if succeeds {
    every scheme in proposals { crowding.measure(scheme, _) returned _ }
  }

  claim before crowding.measure(_, measured) {
    any crowding.numbers_of_forms(its_files, its_naming) returned numbers {
      its_naming == naming
        and numbers == measured
        and any store.scan(_, _) returned scanned { identical(scanned.listing.files, its_files) }
    }
  }

  var gaps = List<Gap>(), leaves_forms_out = false
  scanned = store.scan(folder, edit gaps)
  scanned.check_folders(edit gaps)
  files = scanned.listing.files
  numbers = crowding.numbers_of_forms(files, naming)
  io.write_stdout("{crowding_report.heading(numbers, files.size)}\n")
  for scheme in proposals {
    measured = crowding.measure(scheme, numbers)
    io.write_stdout("\n{crowding_report.section(scheme, measured, top)}\n")
    if measured.too_short > 0 { leaves_forms_out = true }
  }

  conclude(gaps, leaves_forms_out)
}
