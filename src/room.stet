// Shares out the relay's memory, so that it can always discard what it has accepted. The runtime
// stops any large request once three quarters of the limit is in use.
import runtime

// ## Open batches

// From this size on, there's room for every connection to have the longest batch open.
const ample_memory = 2 << 30

pub shared port OpenBatches = Pool { open, grow, close }

// A connection holds this for as long as it has a batch open, however that ends.
pub unique type Share { pub readonly id: Int } cleanup OpenBatches.close(id)

// `sizes` has the bytes of text in each open batch.
pub type Pool { limit: Int, sizes: Map<Int, Size> = Map(), used: Int = 0, next_id: Int = 0 }
  // All of them together are never over the limit.
  claim @used == @sizes.values().sum() and @used <= @limit
  claim every id, _ in @sizes { id <= @next_id }

pub fn Pool.new(memory: Int) -> Pool {
  require memory >= 0

  Pool { limit: if memory < ample_memory { memory / 32 } else { Int.max_value() } }
}

pub fn Pool.open(edit self) -> Share {
  @next_id += 1
  @sizes[@next_id] = 0
  Share { id: @next_id }
}

// Returns false if there's no room for that many more bytes.
pub fn Pool.grow(edit self, id: Int, bytes: Size) -> Bool {
  claim result == (old @sizes.has(id) and old @used + bytes <= @limit)
  claim @used == old @used + if result { bytes } else { 0 }

  size = @sizes.get(id) else return false
  if bytes > @limit - @used { return false }
  @sizes[id] = size + bytes
  @used += bytes
  true
}

pub fn Pool.close(edit self, id: Int) {
  if @sizes.swap_remove(id) is some(size) { @used -= size }
}

pub fn memory_limit() -> Int { runtime.read(:memory_limit) else Int.max_value() }
