test "each bean crowns one guest" {
  count = each(0, 1, 37, 100, garland.hook_count)
  found = List.filled(count, Lantern { cake: 0, from: Vec2.zero(), hook: Vec2.zero(), age: 9 })
  expect guests(found, false, 0).count(guest => guest.crown == 1) == count
}

fn crowned_for(found: [Lantern]) -> List<i32> {
  guests(found, false, 0).filter(guest => guest.crown > 0).map(guest => guest.seed)
}

test "a guest is crowned only once a lantern has landed, and then keeps the crown" {
  var found = List<Lantern>(), crowned = List<i32>()
  for _ in 0..garland.hook_count {
    found.push(Lantern { cake: 0, from: Vec2.zero(), hook: Vec2.zero(), age: flying_seconds - 0.1 })
    expect crowned_for(found) == crowned

    found[found.size - 1].age = 9
    after = crowned_for(found)
    expect after.size == found.size and crowned.all(seed => after.has(seed))
    crowned = after
  }
}
