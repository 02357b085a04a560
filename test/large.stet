// Divides far more items than the other tests do, checks the rules and prints the times. It takes
// the number of items as an optional argument.

import evenload { Item, Method, Problem, divide }
import random
import ./checks { check }

type Shape =
  | uniform
  | alike
  | long_tail
  | few_values
  | tiny_and_huge
  | mostly_pinned
  | lopsided_pins
  | mostly_weightless

fn make_item(shape: Shape, at: Int, group_count: Int, edit rng: random.Rng) -> Item {
  uniform = rng.below(1_000_000_000)
  match shape {
    :uniform => Item { weight: uniform }
    :alike => Item { weight: 1_000_000_000 + uniform }
    :long_tail => Item { weight: uniform >> rng.below(30) }
    :few_values => Item { weight: rng.below(10) }
    :tiny_and_huge => Item { weight: if at < group_count * 5 / 2 { uniform } else { 1 } }
    :mostly_pinned => Item {
      weight: uniform,
      pin: if at % 11 == 0 { none } else { at % group_count },
    }
    :lopsided_pins => Item { weight: uniform, pin: if at % group_count == 0 { 0 } else { none } }
    :mostly_weightless => Item {
      weight: if at % 5 == 0 { uniform } else { 0 },
      pin: if at % 7 == 0 { at % group_count } else { none },
    }
  }
}

// Divides the items with and without equal counts, checks both, and returns two columns of a line.
fn measure(items: [Item], group_count: Int, method: Method) -> Text {
  var columns = ""
  for equal_counts in [false, true] {
    start = Clock.monotonic()
    division = divide(items, group_count, method, equal_counts)
    columns.add("{(Clock.monotonic() - start).ms()} ms, gap {division.gap}".pad_end(28))
    check(items, division, equal_counts)
  }

  columns
}

fn all_in_one_group(items: [Item]) -> List<Item> {
  items.map(item => Item { ..item, last_group: 0 })
}

fn with_marks(items: [Item], percent: Int, edit rng: random.Rng) -> List<Item> {
  items.map(item => Item { ..item, sticky: rng.below(100) < percent })
}

fn measure_each_shape(item_count: Int, columns: fn([Item], Int) -> Text fails Problem) {
  var rng = random.new(1)
  for shape in Shape.all {
    for group_count in [8, 1000, item_count * 3 / 10] {
      items = List.filled_by(item_count, at => make_item(shape, at, group_count, edit rng))
      Console.print("{shape}, {group_count} groups:".pad_end(34) + columns(items, group_count))
    }
  }
}

fn main() {
  item_count: Int? = match Env.args() {
    [count] => count.to_int() else panic("the argument is a number of items")
    else => none
  }

  Console.print("With no last groups, by each method:")
  measure_each_shape(item_count else 100_003, (items, group_count) => {
    Method.all.map(method => measure(items, group_count, method)).join("")
  })

  Console.print("\nAll last in one group, and then scattered:")
  var rng = random.new(2)
  measure_each_shape(item_count else 20_003, (items, group_count) => {
    scattered = items.map(item => Item { ..item, last_group: rng.below(group_count + 1) })
    measure(all_in_one_group(items), group_count, :differencing)
      + measure(scattered, group_count, :greedy)
  })

  Console.print("\nA million items in 8 groups, all last in one:")
  million = List.filled_by(1_000_000, at => make_item(:uniform, at, 8, edit rng))
  Console.print(measure(all_in_one_group(million), 8, :differencing))

  Console.print("\nThe same, with 5% of them sticky, and then all:")
  for percent in [5, 100] {
    Console.print(measure(with_marks(all_in_one_group(million), percent, edit rng), 8, :greedy))
  }

  Console.print("\nHalf of them sticky, all last in one group, and then scattered:")
  measure_each_shape(item_count else 20_003, (items, group_count) => {
    marked = with_marks(items, 50, edit rng)
    scattered = marked.map(item => Item { ..item, last_group: rng.below(group_count + 1) })
    measure(all_in_one_group(marked), group_count, :greedy)
      + measure(scattered, group_count, :differencing)
  })
}
