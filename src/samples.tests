// What the tests of several modules share.
import json
import random
import ./policy { Policy }
import ./state { State }

pub const policy_json: [u8] = embed "../policy.json"

pub fn sample_policy() -> Policy {
  json.decode_strict<Policy>(policy_json) catch e { panic("the sample policy is valid: {e}") }
}

// A relay that has just started with the sample policy.
pub fn sample_state() -> State {
  var state = State.new()
  state.adopt_policy(sample_policy(), "sample", Moment.epoch())
  state
}

pub fn pick<T: Copy>(edit rng: random.Rng, items: [T]) -> T { items[rng.below(items.size)] }
