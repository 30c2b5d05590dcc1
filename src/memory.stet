// Shares out the relay's memory, so that it can always discard what it has accepted. The runtime
// stops any large request once three quarters of the limit is in use.
import runtime
import ./lines { Line }

pub fn limit() -> Int { runtime.read(:memory_limit) else Int.max_value() }

// ## The queue

// A rejection discards the whole queue in one change, and this many fit in one.
pub const max_queue_size = 10_000

// That change takes up to this much memory for each command, and so does holding or approving one.
const discarding_cost = 32 << 10

// This is for the program's own code, and for what any large change takes besides its commands.
const overhead = 8 << 20

// How long the queue may be once these commands have joined it.
pub fn queue_limit(arriving: [Line]) -> Int {
  queue_limit_given(limit(), runtime.read(:memory_long_lived) else 0, arriving)
}

// `store_bytes` is how much of the memory the store is using for its cache and its indexes.
fn queue_limit_given(memory: Int, store_bytes: Int, arriving: [Line]) -> Int {
  // Of the three quarters, a sixteenth of the limit is for open batches and what's being sent to
  // each connection. It's set aside whether or not it's in use, since it may be by then.
  spare = memory / 16 * 11 - overhead - store_bytes - arriving.sum(text => saving_cost(text))
  if spare < 0 { return 0 }

  // The record may grow while the queue waits, so discarding never counts on more than a quarter.
  most = min(max_queue_size, memory / 4 / discarding_cost)
  min(most, arriving.size + spare / discarding_cost)
}

// A command is saved in the record and in the log, and each is copied several times on its way to
// the disk. This is more than it will take to discard it.
fn saving_cost(text: Line) -> Int { 11 * (text.size + 256) }

// ## Open batches

// From this size on, there's room for every connection to have the longest batch open.
const ample_memory = 2 << 30

pub shared port BatchMemory = Pool { open, grow, close }

// A connection holds this for as long as it has a batch open, however that ends.
pub unique type Share { pub readonly id: Int } cleanup BatchMemory.close(id)

// `sizes` has the bytes of text in each open batch.
pub type Pool { limit: Int, sizes: Map<Int, Size> = Map(), used: Int = 0, next_id: Int = 0 }
  // All of them together are never over the limit.
  claim @used == @sizes.values().sum() and @used <= @limit
  claim every id, _ in @sizes { id <= @next_id }

pub fn Pool.new(memory: Int) -> Pool {
  require memory >= 0

  Pool { limit: if memory < ample_memory { memory / 32 } else { Int.max_value() } }
}

pub fn Pool.open(edit self) -> Share {
  @next_id += 1
  @sizes[@next_id] = 0
  Share { id: @next_id }
}

// Returns false if there's no room for that many more bytes.
pub fn Pool.grow(edit self, id: Int, bytes: Size) -> Bool {
  claim result == (old @sizes.has(id) and old @used + bytes <= @limit)
  claim @used == old @used + if result { bytes } else { 0 }

  size = @sizes.get(id) else return false
  if bytes > @limit - @used { return false }
  @sizes[id] = size + bytes
  @used += bytes
  true
}

pub fn Pool.close(edit self, id: Int) {
  if @sizes.swap_remove(id) is some(size) { @used -= size }
}
