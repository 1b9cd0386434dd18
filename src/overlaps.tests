type Small = Int where 0 <= it < 8

fn contender(number: Int, low: Int, high: Int, stamp: Int) -> Contender {
  Contender { keys: KeyRange { low, high }, stamp, page: u32(number) }
}

fn outline(spans: [Span]) -> List<Text> {
  spans.map(span => "{span.keys}: {span.winner.map(winner => "{winner.page}") else "none"}")
}

test "an old page keeps what later ones leave of its range" {
  spans = settle([contender(1, 20, 30, 9), contender(2, 10, 50, 4), contender(3, 40, 45, 1)])
  expect outline(spans) == [
    "keys 0 to 9: none",
    "keys 10 to 19: 2",
    "keys 20 to 29: 1",
    "keys 30 to 49: 2",
    "keys from 50 up: none",
  ]
  expect outline(settle([])) == ["all keys: none"]
  expect outline(settle([contender(2, 0, key_end, 5), contender(1, 0, key_end, 5)]))
    == ["all keys: 1"]
}

test "each key goes to the page that a plain search finds" (drawn: List<(Small, Small, Small)>) {
  var contenders = List<Contender>()
  for number, (low, width, stamp) in drawn {
    contenders.push(contender(number, low, low + width + 1, stamp))
  }

  spans = settle(contenders)
  for key in 0..17 {
    claiming = contenders.filter(each => each.keys.low <= key < each.keys.high)
    expect winner_of(spans, key) == claiming.min_by(each => (-each.stamp, each.page))
  }
}

test "the tied pages are those that a plain search finds" (drawn: List<(Small, Small, Bool)>) {
  var contenders = List<Contender>()
  for number, (low, width, is_later) in drawn {
    contenders.push(contender(number, 3 * low, 3 * low + width + 1, Int(is_later)))
  }

  expected = contenders.filter(a => contenders.any(b => {
    a.page != b.page
      and a.stamp == b.stamp
      and a.keys.low < b.keys.high
      and b.keys.low < a.keys.high
  }))

  expect tied_pages(edit contenders).in_file.list() == expected.map(each => Size(each.page))
}
