const longest_batch = 500 * 4_096

test "open batches share a 32nd of a small relay's memory, and give it back when they're dropped"
    with OpenBatches = Pool(64 << 20) {
  var first: Share? = OpenBatches.open()
  second = OpenBatches.open()
  expect first is some(share) and OpenBatches.grow(share.id, longest_batch)
  expect OpenBatches.grow(second.id, (2 << 20) - longest_batch)
  expect not OpenBatches.grow(second.id, 1)

  first = none
  expect OpenBatches.grow(second.id, longest_batch) and not OpenBatches.grow(second.id, 1)
}

test "with 2 GB, all 256 connections can have the longest batch open"
    with OpenBatches = Pool(2 << 30) {
  shares = List.filled_by(256, _ => OpenBatches.open())
  for share in shares { expect OpenBatches.grow(share.id, longest_batch) }
}
