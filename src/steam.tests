import ./samples { hot }

test "with no baskets, all of the steam escapes" {
  expect flow([], 100) == Flow { soaked: [], escaping: 100 }
}

test "each basket takes its share of what the ones below it left" {
  expect flow([hot(:har_gow), hot(:har_gow), hot(:lotus_rice)], 100)
    == Flow { soaked: [11, 10, 27], escaping: 52 }
}

test "a cold, dense dish at the bottom starves everything above it" {
  expect flow([Basket.new(:lotus_rice), hot(:har_gow), hot(:har_gow)], 100)
    == Flow { soaked: [66, 4, 4], escaping: 26 }
}

test "the steam runs out in a very tall stack" {
  tall = flow(List.filled(500, hot(:siu_mai)), 100)
  expect tall.escaping == 0 and tall.soaked.sum() == 100 and tall.soaked[499] == 0
}

test "a basket takes nothing from those below it, and never helps those above" (
  below: List<Basket>,
  added: Basket,
  above: List<Basket>,
) {
  wok_output = Size(each(100, 150))
  without = flow(below + above, wok_output).soaked
  with_added = flow(below + [added] + above, wok_output).soaked
  expect with_added[..below.size] == without[..below.size]
  for level in below.size..without.size { expect with_added[level + 1] <= without[level] }
}
