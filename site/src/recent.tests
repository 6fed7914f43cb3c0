import random

// The browser lists what's stored by its keys, and not by age.
test "the named walks and the 30 others that changed last are kept, whatever is won" (seed: Int) {
  var rng = random.new(seed), order = List<Text>(), stored = List<Text>()
  var named = Set<Text>(), others = List<Text>()
  for _ in 0..150 {
    number = rng.below(18) + 1
    codes: List<Text> = [
      "{number}",
      "small-{number}",
      "large-{number}",
      "2027-03-{number.zero_pad(2)}",
    ]

    code = codes[rng.below(4)]
    stored.retain(other => other != code)
    others.retain(other => other != code)
    _ = named.swap_remove(code)
    is_won = rng.chance(0.1)
    if is_won { continue }

    stored.push(code)
    if shelve(order, stored.sorted(), code) is some(shelf) {
      order = shelf.kept
      stored.retain(other => not shelf.dropped.has(other))
    }

    if code == codes[0] { _ = named.add(code) } else { others.push(code) }
    if others.size > 30 { _ = others.remove(0) }
    expect stored.size == named.size + others.size
    expect stored.all(other => named.has(other) or others.has(other))
  }
}

test "when two tabs save at once, the walk that the order missed isn't the next to go" {
  order = List.filled_by(30, i => "small-{i}")
  expect shelve(order, order + ["large-1", "large-2"], "large-2")?.dropped == ["small-0", "small-1"]
}
