// Limits how many connections a name has signed in, so that nobody can take them all.
must only panic explicitly

import ./people { Name }

const max_places_per_name = 8

pub shared port Places = Register { reserve, release }

// A connection holds this until it ends, however it ends.
pub unique type Place { name: Text, id: Int } cleanup Places.release(name, id)

pub type Register { limit: Int, taken: Map<Text, Set<Int>> = Map(), next_id: Int = 0 }
  // No name is ever over the limit.
  claim @limit >= 1 and every name: Text { @taken_by(name) <= @limit }
  claim every _, ids in @taken {
    every id in ids { id <= @next_id }
  }

// `max_connections` is how many the listener can have open.
pub fn Register.new(max_connections: Int) -> Register {
  claim 1 <= result.limit <= 8

  // One name always leaves room for a reviewer and the console, if there's room for three.
  claim if max_connections >= 3 { max_connections - result.limit >= 2 }

  Register { limit: (max_connections / 2).clamp(1, max_places_per_name) }
}

spec fn Register.taken_by(self, name: Str) -> Int { @taken.get(name)?.size else 0 }

pub fn Register.reserve(edit self, name: Name) -> Place? {
  // A name is refused only for its own connections.
  claim (result is none) == ((old self).taken_by(name) == @limit)
  claim if result is not none { @taken_by(name) == (old self).taken_by(name) + 1 }

  edit ids = @taken.get_or_insert(name, Set())
  if ids.size >= @limit { return none }
  @next_id += 1
  ids.add(@next_id)
  Place { name, id: @next_id }
}

pub fn Register.release(edit self, name: Str, id: Int) {
  if edit @taken.get(name) is some(ids) { ids.swap_remove(id) }
}

expect [0, 1, 3, 4, 8, 15, 16, 3_000].map(count => Register(count).limit)
  == [1, 1, 1, 2, 4, 7, 8, 8]
