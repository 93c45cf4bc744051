fn child(lowest: u32) -> Child { Child { lowest, number: lowest + 100 } }

fn full_block() -> Block {
  var block = Block { bytes: List.filled(64, u8(0xee)) }
  fill(edit block, 2, [child(0), child(20)])
  insert(edit block, child(10))
  block
}

fn children(block: Block) -> List<Child> {
  List.filled_by(slots.count(block), slot => child_at(block, slot))
}

test "a key leads to the last child that starts at or below it" {
  (key, number) = each((0, 100), (9, 100), (10, 110), (19, 110), (20, 120), (1 << 62, 120))
  expect child_for(full_block(), u64(key)) == number
}

test "a full block splits evenly, wherever the new child goes" {
  added = child(each(5, 15, 25))
  var lower = full_block(), upper = Block { bytes: List.filled(64, u8(0xee)) }
  boundary = split(edit lower, edit upper, added)

  all = (children(full_block()) + [added]).sorted_by(each => each.lowest)
  expect children(lower) == all[..2] and children(upper) == all[2..]
  expect boundary == all[2].lowest
  expect slots.level(lower) == 2 and slots.level(upper) == 2
}
