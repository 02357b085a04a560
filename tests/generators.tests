// Makes the requests that rules.tests tries.

import evenload { Item, Method }
import random
import ./model { Request }

pub type GroupCount = Int where 1 <= it <= 6

// Trying every swap takes the cube of this size. test/large.stet checks longer lists.
pub type DrawnItems = List<(u16, u8?)> where it.size <= 100

// Returns every list of four items that can be made from these, with repeats.
pub fn every_four_of(choices: [Item]) -> List<List<Item>> {
  n = choices.size
  List.filled_by(n.pow(4), code => List.filled_by(4, digit => choices[code / n.pow(digit) % n]))
}

fn rare_pin(group_count: Int, edit rng: random.Rng) -> Int? {
  if rng.below(8) == 0 { rng.below(group_count) } else { none }
}

// DrawnItems tend to be short and half pinned. These are up to 24 items, with few pins.
pub fn with_few_pins(seed: u32, least: Int, range: Int, group_count: Int) -> List<Item> {
  var rng = random.new(seed)
  List.filled_by(rng.below(25), _ => Item {
    weight: least + rng.below(range),
    pin: rare_pin(group_count, edit rng),
  })
}

// Up to 12 items, whose weights add up to the largest Int.
pub fn with_the_largest_total(seed: u32, group_count: Int) -> List<Item> {
  var rng = random.new(seed), left = Int.max_value(), items = List<Item>()
  for _ in 0..rng.below(12) {
    weight = rng.below(left / 2 + 1)
    items.push(Item { weight, pin: rare_pin(group_count, edit rng) })
    left -= weight
  }

  items + [Item { weight: left }]
}

// Up to 24 items, whose last groups are spread out or crowded together. Some items are new, and
// some were in a group that's gone.
fn with_last_groups(seed: u32, range: Int, group_count: Int) -> List<Item> {
  var rng = random.new(seed)
  last_count = 1 + rng.below(group_count + 2)
  List.filled_by(rng.below(25), _ => Item {
    weight: rng.below(range),
    pin: rare_pin(group_count, edit rng),
    last_group: if rng.below(6) == 0 { none } else { rng.below(last_count) },
  })
}

pub fn each_request_with_last_groups(seed: u32, group_count: Int) -> List<Request> {
  var requests = List<Request>()
  for range in [2, 5, 1000, Int.max_value() / 24] {
    items = with_last_groups(seed, range, group_count)
    for method in Method.all {
      for equal_counts in [false, true] {
        requests.push(Request { items, group_count, method, equal_counts })
      }
    }
  }

  requests
}

// The same requests, with anything from a quarter to all of their items marked as sticky.
pub fn each_sticky_request(seed: u32, group_count: Int) -> List<Request> {
  var rng = random.new(Int(seed) + 1), requests = each_request_with_last_groups(seed, group_count)
  for edit request in requests {
    quarters = 1 + rng.below(4)
    for edit item in request.items { item.sticky = rng.below(4) < quarters }
  }

  requests
}

// Up to 24 items, each of which is pinned or sticky. Most were in the first groups.
pub fn crowded_request(seed: u32, range: Int, group_count: Int, method: Method) -> Request {
  var rng = random.new(seed)
  items = List.filled_by(rng.below(25), _ => Item {
    weight: rng.below(range) >> rng.below(4),
    pin: rare_pin(group_count, edit rng),
    last_group: rng.below(1 + rng.below(group_count)),
    sticky: true,
  })

  Request { items, group_count, method, equal_counts: true }
}

// Up to 60 items, of which a third or more weigh nothing, and a few are pinned. Their last
// groups are below `last_count`, and they have none if that's 0.
pub fn with_many_weightless(
  seed: u32,
  range: Int,
  group_count: Int,
  last_count: Int = 0,
) -> List<Item> {
  var rng = random.new(seed)
  List.filled_by(rng.below(61), _ => Item {
    weight: if rng.below(3) == 0 { 0 } else { rng.below(range) },
    pin: if rng.below(5) == 0 { rng.below(group_count) } else { none },
    last_group: if last_count > 0 and rng.below(4) > 0 { rng.below(last_count) } else { none },
  })
}
