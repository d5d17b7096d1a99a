// A slow model of choosing the pairs that nest. It shares no code with nesting.stet.
import ./strand { Pair }

pub fn crosses(a: Pair, b: Pair) -> Bool {
  (a.left < b.left < a.right) != (a.left < b.right < a.right)
}

// Tries the first pair both in and out of the set.
pub fn most_by_trying_all(pairs: [Pair]) -> Int {
  first = pairs.first() else return 0
  rest = pairs[1..]
  max(most_by_trying_all(rest), 1 + most_by_trying_all(rest.filter(b => not crosses(first, b))))
}

// The same search, which keeps the first pair unless the set is larger without it.
pub fn earliest_by_trying_all(pairs: [Pair]) -> List<Pair> {
  first = pairs.first() else return []
  kept = [first] + earliest_by_trying_all(pairs[1..].filter(b => not crosses(first, b)))
  dropped = earliest_by_trying_all(pairs[1..])
  if dropped.size > kept.size { dropped } else { kept }
}
