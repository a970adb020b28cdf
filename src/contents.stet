// Compares files byte for byte, without holding either one in memory.
import io

pub const default_chunk_bytes = 128 * 1024

type ChunkBytes = Size where it > 0

// Whether `are_same` is the truth about the two named files, if neither changed while it was read.
pub spec fn is_verdict_on(one: Str, other: Str, are_same: Bool) -> Bool {
  every ours: List<u8> {
    every theirs: List<u8> {
      if io.holds(one, ours) and io.holds(other, theirs) { are_same == (ours == theirs) }
    }
  }
}

pub fn are_equal(
  one: io.File,
  other: io.File,
  chunk_bytes: ChunkBytes = default_chunk_bytes,
) -> Bool {
  claim never uses files except [files.read]
  claim if succeeds { is_verdict_on(one.name, other.name, result) }

  // The verdict has to follow from the reads alone, since some disks report a wrong size.
  claim io.File.size never called

  size = one.size()
  if other.size() != size { return false }

  var at = 0
  while at < size {
    invariant 0 <= at <= size
    invariant every ours: List<u8> {
      every theirs: List<u8> {
        if io.holds(one.name, ours) and io.holds(other.name, theirs) {
          ours.size == size and theirs.size == size and ours[..at] == theirs[..at]
        }
      }
    }

    count = min(chunk_bytes, size - at)
    our_chunk = one.read_exact(at, count) else fail one.error(:changed)
    their_chunk = other.read_exact(at, count) else fail other.error(:changed)
    if our_chunk != their_chunk { return false }
    at += count
  }

  true
}
