// Compares files byte for byte, without holding either one in memory.
import io

// Each comparison clears two chunks, so larger ones would slow a store of small files.
pub const default_chunk_bytes = 32 * 1024

type ChunkBytes = Size where it > 0

// Whether `are_same` is the truth about the two named files, if neither changed while it was read.
pub spec fn is_verdict_on(one: Str, other: Str, are_same: Bool) -> Bool {
  every ours: List<u8> {
    every theirs: List<u8> {
      if io.holds(one, ours) and io.holds(other, theirs) { are_same == (ours == theirs) }
    }
  }
}

pub fn are_equal(
  one: io.File,
  other: io.File,
  chunk_bytes: ChunkBytes = default_chunk_bytes,
) -> Bool {
  claim never uses files except [files.read]
  claim if succeeds { is_verdict_on(one.name, other.name, result) }

  // The verdict has to follow from the reads alone, since some disks report a wrong size.
  claim io.File.size never called

  var our_chunk = List.filled(chunk_bytes, u8(0)), their_chunk = List.filled(chunk_bytes, u8(0))
  var at = 0
  loop {
    invariant at >= 0 and our_chunk.size == chunk_bytes and their_chunk.size == chunk_bytes
    invariant every ours: List<u8> {
      every theirs: List<u8> {
        if io.holds(one.name, ours) and io.holds(other.name, theirs) {
          at <= ours.size and at <= theirs.size and ours[..at] == theirs[..at]
        }
      }
    }

    count = one.read_at(at, edit our_chunk)
    if other.read_at(at, edit their_chunk) != count { return false }
    if our_chunk[..count] != their_chunk[..count] { return false }
    if count < chunk_bytes { return true }
    at += count
  }
}
