// Compares two of a store's files while the desk may be at work on them.
import ./contents
import ./stamps
import ./store { Store }

// Whether the files at these two paths were read, and `are_same` is the truth about their bytes.
spec fn were_compared(store: Store, one_path: Str, other_path: Str, are_same: Bool) -> Bool {
  any Store.open(one_store, one_opened) returned one {
    any Store.open(other_store, other_opened) returned other {
      identical(one_store, store)
        and one_opened == one_path
        and identical(other_store, store)
        and other_opened == other_path
        and was_unchanged(one.name)
        and was_unchanged(other.name)
        and contents.is_verdict_on(one.name, other.name, are_same)
    }
  }
}

spec fn was_unchanged(name: Str) -> Bool {
  any stamps.stamp_of(stamped) returned stamp {
    any stamps.fail_if_changed(checked, since) returned _ {
      stamped.name == name and checked.name == name and since == stamp
    }
  }
}

// Fails if either file is written while it's being read.
pub fn have_same_bytes(store: Store, one_path: Str, other_path: Str) -> Bool {
  claim if succeeds { were_compared(store, one_path, other_path, result) }

  // Both files are stamped before the comparison, and checked after it.
  claim before stamps.stamp_of(_) { contents.are_equal never called }
  claim before contents.are_equal(_, _, _) { stamps.fail_if_changed never called }

  one = store.open(one_path)
  other = store.open(other_path)
  {
    (one_stamp, other_stamp) = (stamps.stamp_of(one), stamps.stamp_of(other))
    are_same = contents.are_equal(one, other)
    stamps.fail_if_changed(one, one_stamp)
    stamps.fail_if_changed(other, other_stamp)
    are_same
  } catch e {
    fail store.error(if e.path == one.name { one_path } else { other_path }, e.reason)
  }
}
