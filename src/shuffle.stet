// Rearranges a row of bytes with vector shuffles.
//
// Every row of a panel takes its bytes from the same places in the views' rows, so those places are
// worked out once, as a pattern. The output is made in blocks of 128 bytes. Each step of a block
// loads a window of 16 bytes from the source, and shuffles them into the lanes that its mask names.
// A block usually needs one step for each view that appears in it.

part proofs/shuffle

const vector_bytes = 32

// One window feeds every vector of a block. Four were about twice as fast as one, and six no
// faster.
const block_vectors = 4
const block_bytes = block_vectors * vector_bytes
const window_bytes = 16

// The mask for a lane that another step fills. A shuffle instruction makes such a lane zero.
const unused: u8 = 0x80

type Mask = [u8; block_bytes]

// Where a window starts in the source, and which of its bytes each lane takes.
type Shuffle = (Size, Mask)

// A step's window starts `skip` bytes after that of the step before it in the block, or after 0.
type Step { skip: u32, mask: u32 }

const max_skip: Int = u32.max_value()

pub type Pattern {
  // The source needs at least this size. It includes some padding, since windows are loaded whole.
  pub readonly source_size: Size,
  pub readonly output_size: Size,

  steps: List<Step>,
  steps_per_block: List<u16>,

  // The same few masks come up all along a row. With each stored once, they stay in the cache.
  masks: List<Mask>,

  // Where each byte of the output comes from, and the blocks that the steps stand for.
  pub readonly sources: ProofOnly<List<Size>>,
  blocks: ProofOnly<List<Block>>,
}
  claim @sources.size == @output_size and divides_into(@sources, @blocks)
  claim are_counted(@blocks, @steps_per_block)
  claim every block in @blocks {
    block.is_right(@source_size) and block.is_stored(@steps, @masks)
  }

// Builds the pattern for `size` bytes of output, in which byte i comes from `source_of(i)`.
pub fn Pattern.new(size: Size, source_of: fn(Int) -> Size) -> Pattern {
  claim result.output_size == size and every at in 0..size { result.sources[at] == source_of(at) }

  var steps = List<Step>(), steps_per_block = List<u16>(), source_size: Size = 0
  var mask_numbers = Map<Mask, u32>()
  spec var all_sources = List<Size>()
  spec var blocks = List<Block>()
  block_count = size.ceil_div(block_bytes)
  for index in 0..block_count {
    invariant blocks.size == index and all_sources.size == min(index * block_bytes, size)
    invariant every at, source in all_sources { source == source_of(at) }
    invariant are_counted(blocks, steps_per_block) and steps.size == steps_before(blocks, index)

    start = index * block_bytes
    sources = List.filled_by(min(block_bytes, size - start), lane => source_of(start + lane))
    shuffles = shuffles_for(sources)
    spec all_sources = all_sources + sources
    spec blocks = blocks + [Block { sources, shuffles, first_step: steps.size }]

    // Blocks are much alike, and a list that has to grow leaves its old space behind.
    if index == 0 { steps.reserve((shuffles.size + 2) * block_count) }

    add_steps(shuffles, edit steps, edit mask_numbers)
    steps_per_block.push(u16(shuffles.size))
    source_size = max(source_size, shuffles[shuffles.size - 1].0 + window_bytes)
  }

  Pattern {
    source_size,
    output_size: size,
    steps,
    steps_per_block,
    masks: mask_numbers.keys(),
    sources: proof_only(all_sources),
    blocks: proof_only(blocks),
  }
}

fn add_steps(shuffles: [Shuffle], edit steps: List<Step>, edit mask_numbers: Map<Mask, u32>) {
  proved require are_numbered(mask_numbers)
  claim are_numbered(mask_numbers) and (old mask_numbers).keys().is_prefix_of(mask_numbers.keys())
  claim (old steps).is_prefix_of(steps) and steps.size == old steps.size + shuffles.size
  claim are_stored(shuffles, old steps.size, steps, mask_numbers.keys())

  var previous = 0
  for done, (window, mask) in shuffles {
    invariant (old steps).is_prefix_of(steps) and steps.size == old steps.size + done
    invariant previous == window_before(shuffles, done)

    next_number = u32(mask_numbers.size)
    number = mask_numbers.get_or_insert(mask, next_number)
    steps.push(Step { skip: u32(window - previous), mask: number })
    previous = window
  }
}

// Covers one block's sources with as few windows as possible, and returns each with its mask.
fn shuffles_for(sources: [Size]) -> List<Shuffle> {
  require sources.size <= block_bytes
  claim fetches(result, sources) and ends_with_furthest(result)

  var shuffles = List<Shuffle>(), previous: Size = 0
  in_order = sources.sorted()
  for done, window in in_order {
    // `previous` is the start of the latest window.
    invariant previous == if shuffles.is_empty() { 0 } else { shuffles[shuffles.size - 1].0 }
    invariant every later in done..in_order.size { previous <= in_order[later] }
    invariant every lane, source in sources {
      if in_order[..done].has(source)
          or (shuffles.size > 0 and previous <= source < previous + window_bytes) {
        is_filled(shuffles, shuffles.size, lane)
      }
    }

    if not shuffles.is_empty() and window - previous < window_bytes { continue }
    var mask = [unused; block_bytes]

    // A gap that's too wide for one step is crossed by steps that take nothing.
    spec earlier = shuffles
    while window - previous > max_skip {
      invariant earlier.is_prefix_of(shuffles) and previous <= window
      invariant ends_with_furthest(shuffles)
        and every shuffle in shuffles { shuffle.0 <= previous and picks_only(shuffle, sources) }

      previous += max_skip
      shuffles.push((previous, mask))
    }

    for lane, source in sources {
      if source >= window and source - window < window_bytes { mask[lane] = u8(source - window) }
    }

    shuffles.push((window, mask))
    previous = window
  }

  shuffles
}

pub simd fn Pattern.apply(self, source: [u8], edit output: [u8]) {
  require source.size >= @source_size, output.size == @output_size
  claim never panics
  claim every at, byte in output { source.get(@sources[at]) == byte }

  var first: Size = 0, last_block = [u8(0); block_bytes]
  for index, count in @steps_per_block {
    invariant first == steps_before(@blocks, index)

    // The whole blocks so far are finished. A last, short one waits in `last_block`.
    invariant every byte in 0..min(index, output.size / block_bytes) * block_bytes {
      source.get(@sources[byte]) == output[byte]
    }

    spec plan = @blocks[index]
    var block = [[u8(0); vector_bytes]; block_vectors], at: Size = 0
    for done, step in @steps[first..first + count] {
      invariant at == window_before(plan.shuffles, done)
      invariant every lane in 0..plan.sources.size {
        byte = block[lane / vector_bytes][lane % vector_bytes]
        if is_filled(plan.shuffles, done, lane) {
          source.get(plan.sources[lane]) == byte
        } else {
          byte == 0
        }
      }

      at += step.skip
      var window = [u8(0); window_bytes]
      window.copy_from(source[at..at + window_bytes])
      merge(window, @masks[step.mask], edit block)
    }

    start = index * block_bytes
    if output.size - start >= block_bytes {
      store(block, edit output[start..start + block_bytes])
    } else {
      store(block, edit last_block)
    }

    first += count
  }

  left_over = output.size % block_bytes
  output[output.size - left_over..].copy_from(last_block[..left_over])
}

type Vectors = [[u8; vector_bytes]; block_vectors]

inline fn merge(window: [u8; window_bytes], mask: Mask, edit block: Vectors) {
  claim every vector in 0..block_vectors {
    every lane in 0..vector_bytes {
      pick = mask[vector * vector_bytes + lane]
      block[vector][lane]
        == (old block)[vector][lane] | if pick < unused { window[Int(pick & 15)] } else { 0 }
    }
  }

  for vector in 0..block_vectors {
    for lane in 0..vector_bytes {
      pick = mask[vector * vector_bytes + lane]
      block[vector][lane] |= if pick < unused { window[Int(pick & 15)] } else { 0 }
    }
  }
}

inline fn store(block: Vectors, edit target: [u8]) {
  require target.size == block_bytes
  claim every lane in 0..block_bytes {
    target[lane] == block[lane / vector_bytes][lane % vector_bytes]
  }

  for vector in 0..block_vectors {
    target[vector * vector_bytes..(vector + 1) * vector_bytes].copy_from(block[vector])
  }
}
