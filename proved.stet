// Laws about several calls of the package. Its users can't import this file.

must be proved

import ./audit_sampling { Field, encode }
import ./src/keys

pub proof fn different_keys_get_different_bytes(a: [Field], b: [Field]) {
  claim if a != b { encode(a) != encode(b) }

  keys.encoding_is_injective(a, b)
}
