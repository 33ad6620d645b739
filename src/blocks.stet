// Regroups a file's bytes into blocks of one size.
//
// Linux caches a write in as few pieces as its size and alignment allow, and pays for each piece
// again when it goes to the disk. So aligned blocks cost it less than rows do.

// Half and twice this size were a little slower.
pub const block_bytes = 128 * 1024

// Passes on all that `fill` adds, `size` bytes at a time. Only the last block may be shorter.
pub fn regroup<E>(size: Size, write: fn([u8]) fails E, fill: fn(fn([u8]) fails E) fails E) {
  require size > 0

  var block = List<u8>()
  block.reserve(size)
  fill(bytes => {
    var at = 0
    while at < bytes.size {
      end = min(at + size - block.size, bytes.size)
      block.extend(bytes[at..end])
      at = end
      if block.size == size {
        write(block)
        block.clear()
      }
    }
  })

  if not block.is_empty() { write(block) }
}
