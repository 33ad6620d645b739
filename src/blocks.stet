// Regroups a file's bytes into blocks of one size.
//
// Linux caches a write in as few pieces as its size and alignment allow, and pays for each piece
// again when it goes to the disk. So aligned blocks cost it less than rows do.

// Half and twice this size were a little slower.
pub const block_bytes = 128 * 1024

// All that has been passed to a `write`, end to end.
pub type Written = ProofOnly<List<u8>>

// Passes on all that's added, `size` bytes at a time. Only the last block may be shorter.
pub type Blocks { size: Size, block: List<u8>, written: Written }
  claim @block.size <= @size and @written.size % @size == 0

pub spec fn Blocks.added(self) -> [u8] { @written + @block }

pub fn Blocks.new(size: Size) -> Blocks {
  require size > 0
  claim result.added().size == 0

  var block = List<u8>()
  block.reserve(size)
  Blocks { size, block, written: proof_only([]) }
}

pub fn Blocks.add<E>(edit self, bytes: [u8], write: fn([u8]) fails E) {
  claim if succeeds { @added() == old @added() + bytes }

  var at = 0
  while at < bytes.size {
    // Each byte so far has either been written, or is waiting in the block.
    invariant @written + @block == old @added() + bytes[..at]

    end = min(at + @size - @block.size, bytes.size)
    @block.extend(bytes[at..end])
    at = end
    if @block.size == @size { pass_on(edit @block, edit @written, write) }
  }
}

pub fn Blocks.finish<E>(take self, write: fn([u8]) fails E) -> ignorable Written {
  // No byte is lost, repeated or moved.
  claim if succeeds { result == old @added() }

  if not @block.is_empty() { pass_on(edit @block, edit @written, write) }
  @written
}

// A claim can't see the calls of `write`, so this has to be the only one.
fn pass_on<E>(edit block: List<u8>, edit written: Written, write: fn([u8]) fails E) {
  write(block)
  written = proof_only(written + block)
  block.clear()
}
