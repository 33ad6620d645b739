type Small = Int where 1 <= it <= 20

test "the same bytes come out, in whole blocks" (pieces: List<List<u8>>, size: Small) {
  var written = List<List<u8>>()
  regroup(
    size,
    block => written.push(block),
    add => {
      for piece in pieces { add(piece) }
    },
  )

  bytes = pieces.flatten()
  expect written == bytes.chunks(size).map(block => copy block)
}
