test "keys are ordered by hash, and then by ordinal" (a: (u32, Ordinal), b: (u32, Ordinal)) {
  expect (key_of(a.0, a.1) < key_of(b.0, b.1)) == (a < b)
}

test "a separator divides a hash only if that hash is on both sides" {
  expect separator(key_of(7, 3), key_of(9, 2)) == key_of(9, 0)
  expect separator(key_of(9, 1), key_of(9, 2)) == key_of(9, 2)
}
