// Rearranges a row of bytes with vector shuffles.
//
// Every row of a panel takes its bytes from the same places in the views' rows, so those places are
// worked out once, as a pattern. The output is made in blocks of 128 bytes. Each step of a block
// loads a window of 16 bytes from the source, and shuffles them into the lanes that its mask names.
// A block usually needs one step for each view that appears in it.

const vector_bytes = 32

// One window feeds every vector of a block. Four were about twice as fast as one, and six no
// faster.
const block_vectors = 4
const block_bytes = block_vectors * vector_bytes
const window_bytes = 16

// The mask for a lane that another step fills. A shuffle instruction makes such a lane zero.
const unused: u8 = 0x80

type Mask = [u8; block_bytes]
type Step { window: Size, mask: Size }

pub type Pattern {
  // The source needs at least this size. It includes some padding, since windows are loaded whole.
  pub readonly source_size: Size = 0,
  pub readonly output_size: Size = 0,

  steps: List<Step> = [],
  steps_per_block: List<u8> = [],

  // The same few masks come up all along a row. With each stored once, they stay in the cache.
  masks: List<Mask> = [],
}

// Builds the pattern for `size` bytes of output, in which byte i comes from `source_of(i)`.
pub fn Pattern.new(size: Size, source_of: fn(Int) -> Size) -> Pattern {
  var pattern = Pattern { output_size: size }
  var mask_numbers = Map<Mask, Size>()
  for start in 0..size by block_bytes {
    sources = List.filled_by(min(block_bytes, size - start), lane => source_of(start + lane))
    shuffles = shuffles_for(sources)
    pattern.steps_per_block.push(u8(shuffles.size))
    for (window, mask) in shuffles {
      next_number = mask_numbers.size
      pattern.steps.push(Step { window, mask: mask_numbers.get_or_insert(mask, next_number) })
      pattern.source_size = max(pattern.source_size, window + window_bytes)
    }
  }

  pattern.masks = mask_numbers.keys()
  pattern
}

// Covers one block's sources with as few windows as possible, and returns each with its mask.
fn shuffles_for(sources: [Size]) -> List<(Size, Mask)> {
  var shuffles = List<(Size, Mask)>()
  for window in sources.sorted() {
    if shuffles.last() is some((previous, _)) and window - previous < window_bytes { continue }
    var mask = [unused; block_bytes]
    for lane, source in sources {
      if source >= window and source - window < window_bytes { mask[lane] = u8(source - window) }
    }

    shuffles.push((window, mask))
  }

  shuffles
}

pub simd fn Pattern.apply(self, source: [u8], edit output: [u8]) {
  require source.size >= @source_size, output.size == @output_size

  var first: Size = 0, last_block = [u8(0); block_bytes]
  for index, count in @steps_per_block {
    var block = [[u8(0); vector_bytes]; block_vectors]
    for step in @steps[first..first + count] {
      var window = [u8(0); window_bytes]
      window.copy_from(source[step.window..step.window + window_bytes])
      mask = @masks[step.mask]
      for vector in 0..block_vectors {
        for lane in 0..vector_bytes {
          pick = mask[vector * vector_bytes + lane]
          block[vector][lane] |= if pick < unused { window[Int(pick & 15)] } else { 0 }
        }
      }
    }

    start = index * block_bytes
    if output.size - start >= block_bytes {
      store(block, edit output[start..start + block_bytes])
    } else {
      store(block, edit last_block)
    }

    first += count
  }

  left_over = output.size % block_bytes
  output[output.size - left_over..].copy_from(last_block[..left_over])
}

inline fn store(block: [[u8; vector_bytes]; block_vectors], edit target: [u8]) {
  for vector in 0..block_vectors {
    target[vector * vector_bytes..(vector + 1) * vector_bytes].copy_from(block[vector])
  }
}
