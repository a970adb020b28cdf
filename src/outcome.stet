// How a run ends.
import io
import ./gaps { Gap, warnings_for }

// A run is aborted if it can't go on. A move that fails only makes it incomplete.
pub table Outcome | exit_code: u8 {
  clean           | 0
  needs_attention | 1
  aborted         | 2
  incomplete      | 3
}

// Anything that the run couldn't see outranks whatever it found.
pub fn conclude(gaps: [Gap], needs_attention: Bool) -> Outcome {
  claim if succeeds { (result == :incomplete) == not gaps.is_empty() }
  claim if succeeds {
    (result == :clean) == (gaps.is_empty() and not needs_attention)
  }

  if not gaps.is_empty() { return report_incomplete(gaps) }
  if needs_attention { :needs_attention } else { :clean }
}

pub fn report_incomplete(gaps: [Gap]) -> Outcome {
  warnings = warnings_for(gaps)
  for warning in warnings { io.print_error("buckets: {warning}") }
  places = warnings.size.with_noun("place", "places")
  io.write_stdout("INCOMPLETE: {places} couldn't be examined\n")
  :incomplete
}
