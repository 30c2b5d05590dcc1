// What the tests of several modules share.
import json
import ./policy { Policy }

pub const policy_json: [u8] = embed "../policy.json"

pub fn sample_policy() -> Policy {
  json.decode_strict<Policy>(policy_json) catch e { panic("the sample policy is valid: {e}") }
}
