type Small = Int where 0 <= it < 20

fn between(a: Int, b: Int) -> Range { Range { first: min(a, b), last: max(a, b) } }

test "ranges include both ends, and may come in any order" {
  var limit = Varying(3)
  limit.set(between(7, 8), 5)
  limit.set(between(2, 2), 1)
  limit.set(between(3, 5), 9)
  expect List.filled_by(10, at => limit.on(at)) == [3, 3, 1, 9, 9, 9, 3, 5, 5, 3]
  expect limit.is_changed_in(between(6, 7))
  expect not limit.is_changed_in(between(6, 6))
}

test "a value is steady up to the edge of a range, so a long one is crossed at once" {
  var limit = Varying(3)
  limit.set(between(100, 4000), 5)
  expect limit.steady_through(between(1, 9000)) == 99
  expect limit.steady_through(between(100, 9000)) == 4000
  expect limit.steady_through(between(4001, 9000)) == 9000
}

test "it matches a list that has an item for each sol" (changes: List<(Small, Small, u8)>) {
  var varying = Varying<u8>(7), plain = List<u8?>()
  plain.grow_to(20, none)
  for (a, b, value) in changes {
    range = between(a, b)
    expect varying.is_changed_in(range)
      == plain[range.first..=range.last].any(given => given is not none)
    varying.set(range, value)
    for at in range.first..=range.last { plain[at] = value }
  }

  for at, given in plain {
    expect varying.on(at) == (given else 7)
    for later in at..=varying.steady_through(between(at, 19)) { expect plain[later] == given }
  }
}
