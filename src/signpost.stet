// A signpost is what a branch keeps between two of its children. Keys that sort before it are on
// its left, and the rest are on its right.

// Whether a signpost could have been made with this key on its left: the key sorts before it, and
// has all of it but its last byte.
pub spec fn comes_after(left: [u8], sign: [u8]) -> Bool {
  sign.size > 0 and left < sign and left.starts_with(sign[..sign.size - 1])
}

// Whether this is the signpost that two neighboring keys call for.
pub spec fn is_between(left: [u8], sign: [u8], right: [u8]) -> Bool {
  comes_after(left, sign) and right.starts_with(sign)
}

// Two keys have only one such signpost, so it can't say anything about a third key.
pub proof fn depends_only_on_its_keys(left: [u8], sign: [u8], right: [u8]) {
  require is_between(left, sign, right)
  claim between(left, right) is some(made) and made == sign
}

// Returns the signpost between two neighboring keys, or none if they're out of order.
//
// Its text comes from `right` and its length from `left`, so erasing either calls for a new one.
pub fn between(left: [u8], right: [u8]) -> List<u8>? {
  claim (result is not none) == (left < right)
  claim if result is some(sign) { is_between(left, sign, right) }

  // It sends a search for either key the right way.
  claim if result is some(sign) { left < sign and sign <= right }

  // It says nothing that the key on its right doesn't, and no less of that key would do.
  claim if result is some(sign) { right.starts_with(sign) }
  claim if result is some(sign) {
    every size in 0..sign.size { right[..size] <= left }
  }

  if left >= right { return none }
  common = left.common_prefix(right).size
  prove every size in 0..=common { right[..size] <= left } by {
    less_past(left, right[..size], size)
  }

  proof less_past(left, right[..common + 1], common)
  proof less_past(right, right[..common + 1], common + 1)
  copy right[..common + 1]
}

expect between("bank/ada", "bank/bert") == "bank/b".bytes
expect between("bank", "banking") == "banki".bytes
expect between("", "a") == "a".bytes
expect between("mail", "mail") is none
expect between("mail", "bank") is none
