// The terms in which shuffle.stet's proofs are stated.
//
// A block's shuffles fetch its sources if each fills lanes only with their own bytes, and every
// lane is filled by one of them. Or-ing them together then gives the block, even where two overlap.

part of shuffle

// Whether each lane that a shuffle fills gets its own source.
spec fn picks_only(shuffle: Shuffle, sources: [Size]) -> Bool {
  (window, mask) = shuffle
  every lane in 0..min(sources.size, block_bytes) {
    mask[lane] == unused or (mask[lane] < window_bytes and window + mask[lane] == sources[lane])
  }
}

// Whether any of the first `count` shuffles fills a lane.
spec fn is_filled(shuffles: [Shuffle], count: Int, lane: Int) -> Bool {
  0 <= lane < block_bytes
    and any step in 0..min(count, shuffles.size) { shuffles[step].1[lane] != unused }
}

spec fn fetches(shuffles: [Shuffle], sources: [Size]) -> Bool {
  (every shuffle in shuffles { picks_only(shuffle, sources) })
    and every lane in 0..sources.size { is_filled(shuffles, shuffles.size, lane) }
}

spec fn ends_with_furthest(shuffles: [Shuffle]) -> Bool {
  every shuffle in shuffles { shuffle.0 <= shuffles[shuffles.size - 1].0 }
}

// One block of a pattern, before its shuffles are packed into steps.
spec data Block { sources: List<Size>, shuffles: List<Shuffle>, first_step: Int }

spec fn Block.is_right(self, source_size: Int) -> Bool {
  fetches(@shuffles, @sources)
    and every shuffle in @shuffles { shuffle.0 + window_bytes <= source_size }
}

spec fn Block.is_stored(self, steps: [Step], masks: [Mask]) -> Bool {
  are_stored(@shuffles, @first_step, steps, masks)
}

spec fn divides_into(sources: [Size], blocks: [Block]) -> Bool {
  blocks.size == (sources.size + block_bytes - 1) / block_bytes and every index, block in blocks {
    block.sources == sources[index * block_bytes..min((index + 1) * block_bytes, sources.size)]
  }
}

spec fn steps_before(blocks: [Block], index: Int) -> Int {
  if 0 < index <= blocks.size {
    blocks[index - 1].first_step + blocks[index - 1].shuffles.size
  } else {
    0
  }
}

spec fn are_counted(blocks: [Block], counts: [u16]) -> Bool {
  counts.size == blocks.size and every index, block in blocks {
    counts[index] == block.shuffles.size and block.first_step == steps_before(blocks, index)
  }
}

spec fn window_before(shuffles: [Shuffle], index: Int) -> Int {
  if 0 < index <= shuffles.size { shuffles[index - 1].0 } else { 0 }
}

// Whether the steps from `first` on stand for these shuffles.
spec fn are_stored(shuffles: [Shuffle], first: Int, steps: [Step], masks: [Mask]) -> Bool {
  0 <= first <= steps.size - shuffles.size and every index, shuffle in shuffles {
    step = steps[first + index]
    step.skip == shuffle.0 - window_before(shuffles, index)
      and step.mask < masks.size
      and masks[step.mask] == shuffle.1
  }
}

// Whether each mask's number is its place among the keys.
spec fn are_numbered(masks: Map<Mask, u32>) -> Bool {
  every number, entry in masks.entry_list() { entry.value == number }
}
