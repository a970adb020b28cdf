// A gap is something that a run couldn't see, which makes any command's run incomplete.
import io
import ./escaping { escape }
import ./root

pub type Gap =
  | unreadable(io.Error)
  | leaves_store(link: Text, target: Text)
  | leads_nowhere(link: Text)
  | changed(folder: Text)  // The path is absolute, like an io.Error's.

// Several copies of a form may have run into the same gap, and a folder's change may be the reason
// that it couldn't be read. Either is one place.
pub fn warnings_for(gaps: [Gap]) -> Set<Text> {
  changed = Set.of(gaps.filter_map(gap => if gap is :changed(folder) { folder } else { none }))
  Set.of(gaps.filter_map(gap => {
    if gap is :unreadable(e) and changed.has(root.place_of(e)) { none } else { warning_for(gap) }
  }))
}

fn warning_for(gap: Gap) -> Text {
  match gap {
    :unreadable(e) => "couldn't read {e}"
    :leaves_store(link, target) =>
      "didn't survey {escape(link)}, a link out of the store to {escape(target)}"
    :leads_nowhere(link) => "didn't survey {escape(link)}, a link that leads nowhere"
    :changed(folder) => "{escape(folder)} changed during the run"
  }
}
