// Laws about several calls of the package. Its users can't import this file.

must be proved

import ./audit_sampling { Field, Rate, Sampler, Secret, encode }
import ./src/keys

pub proof fn different_keys_get_different_bytes(a: [Field], b: [Field]) {
  claim if a != b { encode(a) != encode(b) }

  keys.encoding_is_injective(a, b)
}

pub proof fn zero_selects_nothing(secret: Secret, key: [Field]) {
  claim not Sampler.new(secret, 0).selects(key)
}

pub proof fn a_million_selects_everything(secret: Secret, key: [Field]) {
  claim Sampler.new(secret, 1_000_000).selects(key)
}

pub proof fn raising_the_rate_unselects_nothing(
  secret: Secret,
  key: [Field],
  low: Rate,
  high: Rate,
) {
  require low <= high

  claim if Sampler.new(secret, low).selects(key) { Sampler.new(secret, high).selects(key) }
}
