// Compares how many items move with a plain model, which always makes the exchange that helps most.

import evenload { Item, Method, divide }
import random
import ./helpers { weighing }

// A swap, or a move if nothing is taken in return.
data Exchange { given: Int, taken: Int?, taker: Int }

// Returns the exchange that most lowers the sum of the loads' squares, if any does. With equal
// counts, the groups have to be the same size, so that only swaps are permitted.
fn best_exchange(
  weights: [Int],
  group_of: [Int],
  group_count: Int,
  equal_counts: Bool,
) -> Exchange? {
  var loads = List.filled(group_count, 0), best: Exchange? = none, best_gain = 0
  for at, group in group_of { loads[group] += weights[at] }

  for given, giver in group_of {
    for taken, taker in group_of {
      amount = weights[given] - weights[taken]
      gain = amount * (loads[giver] - loads[taker] - amount)
      if gain > best_gain { (best, best_gain) = (Exchange { given, taken, taker }, gain) }
    }

    if equal_counts { continue }
    for taker in 0..group_count {
      gain = weights[given] * (loads[giver] - loads[taker] - weights[given])
      if gain > best_gain {
        (best, best_gain) = (Exchange { given, taken: none, taker }, gain)
      }
    }
  }

  best
}

fn moved_by_model(weights: [Int], last: [Int], group_count: Int, equal_counts: Bool) -> Int {
  var group_of = copy last
  while best_exchange(weights, group_of, group_count, equal_counts) is some(exchange) {
    if exchange.taken is some(taken) { group_of[taken] = group_of[exchange.given] }
    group_of[exchange.given] = exchange.taker
  }

  List.filled_by(last.size, at => at).count(at => group_of[at] != last[at])
}

// A few items are long, some may be middling, and the rest are short. After the first division, a
// long one's weight is drawn again.
test "about as few items move as in the model, however the weights are spread" {
  set_time_limit(120s)
  (long_count, middling_count, group_count) = each((8, 0, 4), (15, 0, 6), (9, 9, 5), (40, 40, 6))
  (method, equal_counts) = (each(Method.all), each(false, true))
  var rng = random.new(1), moved = 0, by_model = 0
  for _ in 0..40 {
    var weights = List.filled_by(120, at => {
      most = if at < long_count {
        100_000
      } else if at < long_count + middling_count {
        5000
      } else {
        300
      }

      most / 5 + rng.below(most)
    })

    last = divide(weighing(weights), group_count, method, equal_counts).group_of
    weights[0] = 20_000 + rng.below(100_000)

    next = List.filled_by(weights.size, at => Item { weight: weights[at], last_group: last[at] })
    moved += divide(next, group_count, method, equal_counts).moved.size
    by_model += moved_by_model(weights, last, group_count, equal_counts)
  }

  expect moved <= by_model * 13 / 10
}
