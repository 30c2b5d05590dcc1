const mb = 1 << 20
const longest_batch = 500 * 4_096

fn commands(count: Size, size: Size) -> List<Line> { List.filled(count, "x".repeat(size)) }

test "with 2 GB the queue has 10,000 commands, even beside the most that the store keeps" {
  expect queue_limit_given(2_048 * mb, each(0, 600 * mb), commands(each(1, 500), 4_096)) == 10_000
}

test "with 64 MB and new data, 512 commands or the longest batch fit" {
  expect queue_limit_given(64 * mb, each(0, 12 * mb), commands(1, 4_096)) == 512
  expect queue_limit_given(64 * mb, each(0, 12 * mb), commands(500, 4_096)) >= 500
}

test "a long record leaves room for fewer commands, and at last for none" {
  expect queue_limit_given(64 * mb, 24 * mb, commands(1, 4_096)) == 383
  expect queue_limit_given(64 * mb, 24 * mb, commands(500, 4_096)) == 0
  expect queue_limit_given(64 * mb, 24 * mb, commands(500, 80)) == 512
  expect queue_limit_given(64 * mb, 36 * mb, commands(1, 6)) == 0
}

test "open batches share a 32nd of a small relay's memory, and give it back when they're dropped"
    with BatchMemory = Pool(64 * mb) {
  var first: Share? = BatchMemory.open()
  second = BatchMemory.open()
  expect first is some(share) and BatchMemory.grow(share.id, longest_batch)
  expect BatchMemory.grow(second.id, 2 * mb - longest_batch)
  expect not BatchMemory.grow(second.id, 1)

  first = none
  expect BatchMemory.grow(second.id, longest_batch) and not BatchMemory.grow(second.id, 1)
}

test "with 2 GB, all 256 connections can have the longest batch open"
    with BatchMemory = Pool(2_048 * mb) {
  shares = List.filled_by(256, _ => BatchMemory.open())
  for share in shares { expect BatchMemory.grow(share.id, longest_batch) }
}
