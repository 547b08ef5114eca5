// How a number may be written, in the policy and the inventory alike.

// Decimal.read also takes exponents, and any number of zeros after the point. That would make 1.50
// of 1.500, which more likely means 1,500. Whether the text is a number at all is left to it.
pub fn is_plain(written: Str) -> Bool {
  (_, places) = written.cut('.')
  (places else "").size <= 2 and not written.lower_ascii().has('e')
}
