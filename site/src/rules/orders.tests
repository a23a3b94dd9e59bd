fn lucky_cakes_of(order: Order) -> List<Int> {
  var numbers = List<Int>()
  for cake, has_bean in order.bake().hiding {
    if has_bean { numbers.push(cake + 1) }
  }

  numbers
}

test "each order has the beans that the board says, in its own fixed cakes" {
  expect Order.all.map(order => order.bake().hiding.size) == [5000, 100_000, 10_000, 100_000]
  for order in Order.all { expect lucky_cakes_of(order).size == order.beans }
  expect lucky_cakes_of(:tea_party) == [505, 1218, 1817, 2920, 3353, 4876]
  expect lucky_cakes_of(:haystack) == [7920, 13_814, 63_353]

  spilled = lucky_cakes_of(:spilled_jar)
  expect spilled.first() == 8001 and spilled.last() == 9394
  for k in 1..spilled.size { expect spilled[k] - spilled[k - 1] == 7 }
}

test "a medal is won at its time, and missed a second later" {
  seconds = [0, 65, 66, 80, 81, 122, 123]
  expect seconds.map(shown => Order.tea_party.medal_at(shown)?.title else "None")
    == ["Gold", "Gold", "Silver", "Silver", "Bronze", "Bronze", "None"]
  expect seconds.map(shown => Order.tea_party.next_medal_at(shown)?.title else "None")
    == ["None", "None", "Gold", "Gold", "Silver", "Silver", "Bronze"]
}
