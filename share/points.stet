// What a drawing for an opponent is worth.
import ./artwork { Kind }

// After this many drawings for an owner, every other one is worth 1.
pub const steps = 5

// `earlier` is how many acknowledged drawings for the same owner were logged before this one.
pub fn value_of(kind: Kind, earlier: Size) -> Int {
  claim 1 <= result <= 10

  per_step = if kind == :finished { 2 } else { 1 }
  max(1, (steps - earlier) * per_step)
}

pub proof fn neglect_never_pays_less(kind: Kind, fewer: Size, more: Size) {
  claim if fewer <= more { value_of(kind, fewer) >= value_of(kind, more) }
  claim if more > 0 { value_of(kind, 0) > value_of(kind, more) }
}

pub proof fn finishing_never_pays_less(earlier: Size) {
  claim value_of(:finished, earlier) >= value_of(:sketch, earlier)
}

expect List.filled_by(7, earlier => value_of(:finished, earlier)) == [10, 8, 6, 4, 2, 1, 1]
expect List.filled_by(7, earlier => value_of(:sketch, earlier)) == [5, 4, 3, 2, 1, 1, 1]
