#!/bin/sh
# Fails when the package's public interface changes, or the way that a secret is sealed and opened.
# The compiler keeps other modules out of a secret, but audit_sampling.stet can open one, so a new
# `pub fn Secret.hex` would give it away.
#
# Before you add a line below, make sure that it gives a caller nothing of a secret but which rows
# are selected, and give it a claim that says exactly what it returns.
. "$(dirname "$0")/common.sh"

expected() {
  cat <<'END'
audit_sampling.stet
pub type Field = keys.Field
pub fn encode(key: [Field]) -> List<u8>
pub type Secret { bytes: Hidden<[u8; 16]> }
pub type InvalidSecret = wrong_size | not_hex | all_bytes_same
InvalidSecret is Shown
pub fn Secret.from_bytes(bytes: [u8]) -> Secret fails InvalidSecret
pub fn Secret.from_hex(text: Str) -> Secret fails InvalidSecret
pub type Rate = rates.Rate
pub type Sampler { secret: Secret, pub readonly rate: Rate }
pub fn Sampler.new(take secret: Secret, rate: Rate) -> Sampler
pub fn Sampler.selects(self, key: [Field]) -> Bool
pub data Sample<Row> { rows: List<Row>, seen: Size, chosen: Size }
pub fn Sampler.sample<Row: Copy, E>(self, rows: [Row], key_of: pure fn(Row) -> List<Field> fails E) -> Sample<Row> fails E
pub type Count = picks.Count
pub type Draw<Row: Copy> { secret: Secret, picks: Picks<Row>, pub readonly seen: Count }
pub fn Draw.new(take secret: Secret, size: Count, rate: Rate) -> Draw<Row>
pub fn Draw.feed<Row: Copy, E>(edit self, rows: [Row], key_of: pure fn(Row) -> List<Field> fails E) fails E
pub type Mismatch = different_secret | different_size | different_rate
Mismatch is Shown
pub fn Draw.join(edit self, other: Draw<Row>) fails Mismatch
pub data Picked<Row> { rows: List<Row>, seen: Count, chosen: Count, keys: Count }
pub fn Draw.picked(self) -> Picked<Row>

src/keys.stet
pub type Field = int(Int) | uint(u64) | text(Str) | bytes([u8])

src/rates.stet
pub type Rate = Int where 0 <= it <= million

src/picks.stet
pub type Count = Int where it >= 0
./audit_sampling.stet:fn Secret.opened(self) -> [u8; 16] { reveal @bytes }
./audit_sampling.stet:pub module
./audit_sampling.stet:sealed Hidden
END
}

listed=$work/listed

# A second module at the top could be public too, so it's listed as well.
for module in *.stet; do
  case $module in
    package.stet | proved.stet) ;;
    *) stet doc "$module" --quiet >>"$listed" ;;
  esac
done

# That leaves out proved.stet, and all that's private or internal. So also list each line, in any
# file, that offers a module to users, declares a seal or opens one.
grep -rwE 'pub[[:space:]]+module|sealed|reveal' --include='*.stet' --include='*.fakes' . |
  grep -vE '^\./(tmp|out|dist)/' | LC_ALL=C sort >>"$listed"

if ! expected | diff -u - "$listed"; then
  echo "The list changed. Could that leak a secret? See the top of test/interface.sh."
  exit 1
fi
