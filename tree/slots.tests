test "the search agrees with a plain scan, at every count of slots" {
  var block = Block { bytes: List.filled(1024, u8(0xee)) }
  format(edit block)
  var keys = List<EntryKey>()
  for slot in 0..80 {
    for key in 0..=2 * slot + 1 {
      expect first_from(block, u64(key)) == keys.count(each => each < key)
    }

    keys.push(u64(2 * slot + 1))
    insert(edit block, slot, keys[slot], 0)
  }
}
