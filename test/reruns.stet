// Measures how many tests change machine when a suite is divided again after a small change. It
// prints the medians that README.md gives, and fails if one is over its limit. It takes the number
// of suites as an optional argument. It also fails if a sticky test leaves a machine that's still
// there and has room for it.

import evenload { Division, Item, Method, divide }
import random

const suite_size = 400
const machine_count = 8
const sticky_count = 20

table Change      | most_moved: Int {
  test_added      | 45
  test_removed    | 45
  times_changed   | 60
  fiftieth_change | 60
  machine_added   | 120
  machine_removed | 120
}

type Suite = like_the_demo | one_long_test(Duration) | few_long_tests

data Options {
  method: Method,
  equal_counts: Bool = false,
  has_sticky: Bool = false,
  suite: Suite = :like_the_demo,
  machines: Int = machine_count,
}

fn run(items: [Item], machines: Int, options: Options) -> Division {
  division = divide(items, machines, options.method, options.equal_counts)
  for item in division.moved.map(at => items[at]) {
    if item.sticky and item.last_group is some(last) and last < machines {
      panic("a sticky test moved")
    }
  }

  division
}

// Timed like the demo's tests, in milliseconds.
fn draw_test(edit rng: random.Rng) -> Item {
  Item { weight: 500 + (rng.below(240_000) >> rng.below(7)) }
}

fn draw_suite(suite: Suite, edit rng: random.Rng) -> List<Item> {
  match suite {
    :like_the_demo => List.filled_by(suite_size, _ => draw_test(edit rng))
    :one_long_test(time) =>
      List.filled_by(suite_size - 1, _ => draw_test(edit rng)) + [Item { weight: time.ms() }]
    :few_long_tests => {
      var items = List.filled_by(suite_size, at => {
        Item { weight: if at < 20 { 60_000 + rng.below(240_001) } else { 10 + rng.below(491) } }
      })

      rng.shuffle(edit items)
      items
    }
  }
}

fn remember(edit items: List<Item>, division: Division) {
  for at, group in division.group_of { items[at].last_group = group }
}

// Changes every time by up to 2%.
fn change_times(edit items: List<Item>, edit rng: random.Rng) {
  for edit item in items {
    most = item.weight / 50
    item.weight += rng.below(2 * most + 1) - most
  }
}

// Divides a drawn suite and makes the change. Returns the items and machines for the next run.
fn changed_suite(seed: Int, change: Change, options: Options) -> (List<Item>, Int) {
  var rng = random.new(seed), machines = options.machines
  var items = draw_suite(options.suite, edit rng)
  for edit item in items[..sticky_count] { item.sticky = options.has_sticky }
  remember(edit items, run(items, machines, options))
  match change {
    :test_added if options.suite is :few_long_tests => items.push(Item { weight: 2m.ms() })
    :test_added => items.push(draw_test(edit rng))
    :test_removed => _ = items.remove(rng.below(suite_size))
    :times_changed => change_times(edit items, edit rng)
    :fiftieth_change => {
      for _ in 1..50 {
        change_times(edit items, edit rng)
        remember(edit items, run(items, machines, options))
      }

      change_times(edit items, edit rng)
    }
    :machine_added => machines += 1
    :machine_removed => machines -= 1
  }

  (items, machines)
}

fn rerun(seed: Int, change: Change, options: Options) -> Division {
  (items, machines) = changed_suite(seed, change, options)
  run(items, machines, options)
}

fn gap_as_percent_of_share(division: Division) -> F64 {
  share = F64(division.groups.sum(group => group.load)) / F64(division.groups.size)
  100.0 * F64(division.gap) / share
}

fn median(figures: [F64]) -> F64 { figures.sorted_by(figure => figure)[figures.size / 2] }

// The tests that moved, and the gap as a percentage of an even share.
data Medians { moved: F64, gap: F64 }

// Prints a line for the runs after one kind of change, ending in `remark`, and returns its medians.
fn report(change: Change, options: Options, reruns: [Division], remark: Str = "") -> Medians {
  moved = median(reruns.map(division => F64(division.moved.size)))
  gap = median(reruns.map(gap_as_percent_of_share))
  counts = if options.equal_counts { "equal" } else { "any" }
  marks = if options.has_sticky { ", {sticky_count} sticky" } else { "" }
  label =
    "{options.suite} on {options.machines}, {change}, {options.method}, {counts} counts{marks}:"
  Console.print("{label.pad_end(78)}{moved} moved, gap {gap.to_fixed(4)}%{remark}")
  Medians { moved, gap }
}

fn measure(change: Change, options: Options, suite_count: Int) {
  medians =
    report(change, options, List.filled_by(suite_count, seed => rerun(seed, change, options)))
  if medians.moved > F64(change.most_moved) { panic("too many tests moved") }
  if medians.gap >= 0.1 { panic("the gap is too large") }
}

fn heaviest_load(division: Division) -> Int {
  division.groups.map(group => group.load).max() else panic("there is a group")
}

// Returns how much heavier the heaviest load is than with no last groups, as a percentage.
fn percent_over_fresh_start(seed: Int, change: Change, options: Options) -> F64 {
  (items, machines) = changed_suite(seed, change, options)
  again = heaviest_load(run(items, machines, options))
  afresh = heaviest_load(run(items.map(item => Item { weight: item.weight }), machines, options))
  100.0 * F64(again - afresh) / F64(afresh)
}

// These suites can leave a large gap however they're divided, so they're held to a fresh start.
fn measure_uneven(change: Change, options: Options, most_moved: Int, suite_count: Int) {
  reruns = List.filled_by(suite_count, seed => rerun(seed, change, options))
  over =
    median(List.filled_by(suite_count, seed => percent_over_fresh_start(seed, change, options)))
  medians = report(change, options, reruns, ", {over.to_fixed(2)}% over a fresh start")
  if medians.moved > F64(most_moved) { panic("too many tests moved") }
  if over > 2.0 { panic("the heaviest load is too far over a fresh start's") }
}

// With every test sticky, equal counts can only give a new machine its share by overruling marks.
fn measure_crowded(method: Method, suite_count: Int) {
  options = Options { method, equal_counts: true }
  reruns = List.filled_by(suite_count, seed => {
    (items, machines) = changed_suite(seed, :machine_added, options)
    divide(items.map(item => Item { ..item, sticky: true }), machines, method, equal_counts: true)
  })

  medians = report(:machine_added, options, reruns, ", with every test sticky")
  if medians.gap >= 2.0 { panic("the gap is too large") }
  if reruns.any(division => division.moved.size != suite_size / (machine_count + 1)) {
    panic("more sticky tests moved than the new machine needs")
  }
}

fn main() {
  suite_count = match Env.args() {
    [count] => count.to_int() else panic("the argument is a number of suites")
    else => 101
  }

  for change in Change.all {
    for method in Method.all {
      for equal_counts in [false, true] {
        for has_sticky in [false, true] {
          measure(change, Options { method, equal_counts, has_sticky }, suite_count)
        }
      }
    }
  }

  for method in Method.all {
    for time in [5m, 10m, 20m, 25m, 30m, 35m, 40m, 45m, 50m, 60m, 70m, 2h, 24h] {
      options = Options { method, suite: :one_long_test(time) }
      measure_uneven(:machine_added, options, Change.machine_added.most_moved, suite_count)
    }

    few_long = Options { method, suite: :few_long_tests }
    measure_uneven(:test_added, few_long, 130, suite_count)
    measure_uneven(:test_added, Options { ..few_long, equal_counts: true }, 250, suite_count)
    measure_uneven(:machine_added, few_long, 170, suite_count)
    measure_uneven(:test_added, Options { method, machines: 32 }, 130, suite_count)
    measure_crowded(method, suite_count)
  }
}
