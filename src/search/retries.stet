// Packing and filling each make greedy choices first, and then retry with those choices perturbed.
import random

// How many items each way of choosing may place in all of its retries.
const retry_budget = 4000

// Few items get many retries, and many get few.
pub fn retry_count(item_count: Int) -> Int { retry_budget / max(item_count, 1) }

pub type Noise { rng: random.Rng? }

// The first try has no noise.
pub fn Noise.off() -> Noise { Noise { rng: none } }

// A retry's noise depends only on its number, so that a search always gives the same answer.
pub fn Noise.for_retry(number: Size) -> Noise { Noise { rng: random.new(u64(number)) } }

// Returns a number below `count`, which is 0 if the noise is off.
pub fn Noise.roll(edit self, count: Int) -> Int {
  if edit @rng is some(rng) { rng.below(count) } else { 0 }
}

pub fn Noise.shuffle<T>(edit self, edit items: [T]) {
  if edit @rng is some(rng) { rng.shuffle(edit items) }
}

// A retry puts about one of its items anywhere that it fits, to get away from the greedy choices.
pub fn Noise.should_gamble(edit self, item_count: Size) -> Bool { @roll(item_count + 1) == 1 }
