// Picking a fixed number of items so that their total weight is as low as it can be. A choice has a
// Bool for each item, which is true if it's picked.

// Picks the `count` lightest items. Of those that weigh the same, it takes the earliest.
pub fn lightest(weights: [Int], count: Size) -> List<Bool> {
  require count <= weights.size
  claim result.size == weights.size and number_picked(result) == count
  claim leaves_nothing_lighter(weights, result)

  var picks = List.filled(weights.size, false)
  for done in 0..count {
    invariant picks.size == weights.size and number_picked(picks) == done
    invariant leaves_nothing_lighter(weights, picks)

    next = lightest_left(weights, picks) else panic("fewer are picked than there are")
    picks[next] = true
  }

  picks
}

fn lightest_left(weights: [Int], picks: [Bool]) -> Size? {
  require picks.size == weights.size
  claim if result is some(at) {
    at < picks.size
      and not picks[at]
      and every i in 0..picks.size { picks[i] or weights[at] <= weights[i] }
  } else {
    every i in 0..picks.size { picks[i] }
  }

  var best: Size? = none
  for i in 0..picks.size {
    if picks[i] { continue }
    if best is some(so_far) and weights[so_far] <= weights[i] { continue }
    best = i
  }

  best
}

pub fn number_picked(picks: [Bool]) -> Int { picks.count(is_picked => is_picked) }

pub fn add_up(weights: [Int], picks: [Bool]) -> Int {
  require picks.size == weights.size
  claim result == total(weights, picks)

  var sum = 0
  for i, weight in weights {
    invariant sum == total(weights[..i], picks[..i])

    if picks[i] { sum += weight }
  }

  sum
}

// The lightest of these are the heaviest of the originals.
pub fn negated(weights: [Int]) -> List<Int> { weights.map(weight => -weight) }

// ## What's proved

pub spec fn leaves_nothing_lighter(weights: [Int], picks: [Bool]) -> Bool {
  picks.size == weights.size and every i in 0..picks.size {
    every j in 0..picks.size {
      if picks[i] and not picks[j] { weights[i] <= weights[j] }
    }
  }
}

pub spec fn total(weights: [Int], picks: [Bool]) -> Int {
  require picks.size == weights.size

  if weights.is_empty() { return 0 }
  last = weights.size - 1
  total(weights[..last], picks[..last]) + (if picks[last] { weights[last] } else { 0 })
}

// No other choice of as many items weighs less.
pub proof fn is_unbeatable(weights: [Int], best: [Bool], other: [Bool]) {
  require leaves_nothing_lighter(weights, best)
  require other.size == best.size and number_picked(other) == number_picked(best)
  claim total(weights, best) <= total(weights, other)

  trading_costs(weights, best, other, dividing_weight(weights, best, weights.size))
}

// A weight that's no less than any picked item's among the first `end`, and no more than that of
// any item that's left.
spec fn dividing_weight(weights: [Int], picks: [Bool], end: Int) -> Int {
  require leaves_nothing_lighter(weights, picks) and 0 <= end <= weights.size
  claim every i in 0..end {
    if picks[i] { weights[i] <= result }
  }

  claim every i in 0..picks.size {
    if not picks[i] { result <= weights[i] }
  }

  if end == 0 { return weights.min() else 0 }
  earlier = dividing_weight(weights, picks, end - 1)
  if picks[end - 1] { max(earlier, weights[end - 1]) } else { earlier }
}

// Each item that's dropped from `best` saves at most `divide`, and each one that's added costs at
// least that.
proof fn trading_costs(weights: [Int], best: [Bool], other: [Bool], divide: Int) {
  require best.size == weights.size and other.size == weights.size
  require every i in 0..best.size {
    if best[i] { weights[i] <= divide } else { divide <= weights[i] }
  }

  claim total(weights, other) - total(weights, best)
    >= divide * (number_picked(other) - number_picked(best))

  if weights.size > 0 {
    last = weights.size - 1
    trading_costs(weights[..last], best[..last], other[..last], divide)
  }
}

pub proof fn negating_negates_total(weights: [Int], negatives: [Int], picks: [Bool]) {
  require negatives.size == weights.size and picks.size == weights.size
  require every i in 0..weights.size { negatives[i] == -weights[i] }
  claim total(negatives, picks) == -total(weights, picks)

  if weights.size > 0 {
    last = weights.size - 1
    negating_negates_total(weights[..last], negatives[..last], picks[..last])
  }
}
