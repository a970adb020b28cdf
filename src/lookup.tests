test "the first copy is reachable, and hides all the later ones" {
  probes: List<Probe> = [:no_file, :file("b/1"), :file("c/1"), :file("d/1")]
  expect place("b/1", probes) == :reachable(1)
  expect place(each("c/1", "d/1"), probes) == :hidden("b/1")
  expect place("e/1", probes) == :misplaced("b/1")
}

test "a file doesn't hide itself when two schemes agree" {
  expect place("a/1", [:file("a/1"), :file("a/1")]) == :reachable(0)
}

test "a form that's at none of its places is lost" {
  expect place("a/1", [:no_file, :no_file]) == :misplaced(none)
  expect place("a/1", []) == :misplaced(none)
}

fn is_sure(path: Str, probes: [Probe]) -> Bool { place(path, probes).is_sure(probes) }

test "an unknown place casts doubt only where it could change the answer" {
  expect not is_sure(each("a/1", "b/1", "c/1"), [:no_file, :unknown, :file("a/1"), :file("b/1")])
  expect is_sure(each("a/1", "b/1"), [:file("a/1"), :unknown, :file("b/1")])
  expect not is_sure("c/1", [:file("a/1"), :unknown])
  expect is_sure("c/1", [:file("a/1"), :no_file])
}
