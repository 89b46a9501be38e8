import random
import ./model
import ./samples { heard, random_evidence, ring_of }

fn smallest_of(ring: Ring, evidence: Evidence) -> List<Explanation> {
  smallest(allowed(ring, evidence), ring, evidence)
}

test "with no disagreement, every set of up to two sensors fits" {
  expect allowed(ring_of(8), heard()).size == 1 + 8 + 28
  expect smallest_of(ring_of(8), heard()) == [:nobody]
}

test "an accusation may be the fault of either side" {
  expect smallest_of(ring_of(8), heard([(2, 3)])) == [:one(2), :one(3)]
}

test "two accusers may both be faulty, but three can't be" {
  expect smallest_of(ring_of(8), heard([(2, 3), (4, 3)])) == [:one(3), :two(2, 4)]
  expect smallest_of(ring_of(8), heard([(2, 3), (4, 3), (5, 3)])) == [:one(3)]
}

test "a sensor that agrees with its neighbors may still be lying" {
  expect allowed(ring_of(8), heard([(2, 3)], agrees: [(3, 2), (1, 2), (4, 2)])).has(:one(2))
}

test "nothing explains three separate disputes" {
  expect allowed(ring_of(8), heard([(0, 1), (2, 3), (4, 5)])).is_empty()
}

fn Explanation.members(self) -> List<Sensor> {
  match self {
    :nobody => []
    :one(only) => [only]
    :two(first, second) => [first, second]
  }
}

// The claims say which are listed. This also sees that none is listed twice.
test "the explanations of any evidence are the plain model's" (seed: Int) {
  var rng = random.new(seed)
  ring = ring_of(rng.between(3, 9))
  evidence = random_evidence(ring, edit rng)
  expect allowed(ring, evidence).map(explanation => explanation.members()).sorted()
    == model.fitting(ring.size, evidence.verdicts).sorted()
  expect smallest_of(ring, evidence).map(explanation => explanation.members()).sorted()
    == model.smallest(ring.size, evidence.verdicts).sorted()
}
