// Each letter is the appearance of one screenshot, in the order that they arrive.
fn history_of(arrivals: Str) -> History {
  var history = History.new(arrivals[..1], "0")
  for at in 1..arrivals.size { history = history.after(arrivals[at..at + 1], "{at}") }
  history
}

test "alternating is unstable" {
  expect history_of(each("abab", "cabab", "aabbbaab", "ababbbb", "ababbbbba")).is_unstable()
}

test "changing, changing back, cycling through three and settling aren't unstable" {
  expect not history_of(each("a", "ab", "aba", "abcabc", "ababc", "ababbbbb")).is_unstable()
}

test "reading the same file again isn't an arrival" {
  expect history_of("abab").after("b", "3") == history_of("abab")
}

test "every short run of arrivals agrees with a plain model" {
  for number in 0..3.pow(9) {
    arrivals = List.filled_by(9, at => "abc"[number / 3.pow(at) % 3])
    var turns = copy arrivals
    turns.dedup()
    alternates = turns.last_items(4) is [a, b, c, d] and a == c and b == d
    has_settled = arrivals.last_items(5).all(one => one == arrivals[8])
    expect history_of(arrivals.utf8_lossy()).is_unstable() == (alternates and not has_settled)
  }
}
