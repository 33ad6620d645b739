type Small = Int where 1 <= it <= 20

test "the same bytes come out, in whole blocks" (pieces: List<List<u8>>, size: Small) {
  var written = List<List<u8>>()
  var blocks = Blocks(size)
  for piece in pieces { blocks.add(piece, block => written.push(block)) }
  blocks.finish(block => written.push(block))

  bytes = pieces.flatten()
  expect written == bytes.chunks(size).map(block => copy block)
}
