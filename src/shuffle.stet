// Rearranges a row of bytes with vector shuffles.
//
// Every row of a panel takes its bytes from the same places in the views' rows, so those places are
// worked out once, as a pattern. The output is made in blocks of 128 bytes. Each step of a block
// loads a window of 16 bytes from the source, and shuffles them into the lanes that its mask names.
// A block usually needs one step for each view that appears in it.

const vector_bytes = 32

// One window feeds every vector of a block. Four were about twice as fast as one, and six no
// faster.
const block_vectors = 4
const block_bytes = block_vectors * vector_bytes
const window_bytes = 16

// The mask for a lane that another step fills. A shuffle instruction makes such a lane zero.
const unused: u8 = 0x80

type Mask = [u8; block_bytes]

// A step's window starts `skip` bytes after that of the step before it in the block, or after 0.
type Step { skip: u32, mask: u32 }

const max_skip: Int = u32.max_value()

pub type Pattern {
  // The source needs at least this size. It includes some padding, since windows are loaded whole.
  pub readonly source_size: Size = 0,
  pub readonly output_size: Size = 0,

  steps: List<Step> = [],
  steps_per_block: List<u16> = [],

  // The same few masks come up all along a row. With each stored once, they stay in the cache.
  masks: List<Mask> = [],
}

// Builds the pattern for `size` bytes of output, in which byte i comes from `source_of(i)`.
// That's called once for each byte, in order.
pub fn Pattern.new(size: Size, source_of: fn(Int) -> Size) -> Pattern {
  var pattern = Pattern { output_size: size }
  var mask_numbers = Map<Mask, u32>()
  for start in 0..size by block_bytes {
    sources = List.filled_by(min(block_bytes, size - start), lane => source_of(start + lane))
    shuffles = shuffles_for(sources)
    pattern.steps_per_block.push(u16(shuffles.size))

    // Blocks are much alike, and a list that has to grow leaves its old space behind.
    if start == 0 {
      pattern.steps.reserve((shuffles.size + 2) * size.ceil_div(block_bytes))
    }

    var previous = 0
    for (window, mask) in shuffles {
      next_number = u32(mask_numbers.size)
      number = mask_numbers.get_or_insert(mask, next_number)
      pattern.steps.push(Step { skip: u32(window - previous), mask: number })
      previous = window
    }

    pattern.source_size = max(pattern.source_size, previous + window_bytes)
  }

  pattern.masks = mask_numbers.keys()
  pattern
}

// Covers one block's sources with as few windows as possible, and returns each with its mask.
fn shuffles_for(sources: [Size]) -> List<(Size, Mask)> {
  var shuffles = List<(Size, Mask)>(), previous: Size = 0
  for window in sources.sorted() {
    if not shuffles.is_empty() and window - previous < window_bytes { continue }
    var mask = [unused; block_bytes]

    // A gap that's too wide for one step is crossed by steps that take nothing.
    while window - previous > max_skip {
      previous += max_skip
      shuffles.push((previous, mask))
    }

    for lane, source in sources {
      if source >= window and source - window < window_bytes { mask[lane] = u8(source - window) }
    }

    shuffles.push((window, mask))
    previous = window
  }

  shuffles
}

pub simd fn Pattern.apply(self, source: [u8], edit output: [u8]) {
  require source.size >= @source_size, output.size == @output_size

  var first: Size = 0, last_block = [u8(0); block_bytes]
  for index, count in @steps_per_block {
    var block = [[u8(0); vector_bytes]; block_vectors], at: Size = 0
    for step in @steps[first..first + count] {
      at += step.skip
      var window = [u8(0); window_bytes]
      window.copy_from(source[at..at + window_bytes])
      mask = @masks[step.mask]
      for vector in 0..block_vectors {
        for lane in 0..vector_bytes {
          pick = mask[vector * vector_bytes + lane]
          block[vector][lane] |= if pick < unused { window[Int(pick & 15)] } else { 0 }
        }
      }
    }

    start = index * block_bytes
    if output.size - start >= block_bytes {
      store(block, edit output[start..start + block_bytes])
    } else {
      store(block, edit last_block)
    }

    first += count
  }

  left_over = output.size % block_bytes
  output[output.size - left_over..].copy_from(last_block[..left_over])
}

inline fn store(block: [[u8; vector_bytes]; block_vectors], edit target: [u8]) {
  for vector in 0..block_vectors {
    target[vector * vector_bytes..(vector + 1) * vector_bytes].copy_from(block[vector])
  }
}
