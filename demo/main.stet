// Shares a test suite among eight machines, so that they finish together. Only the first machine
// has a GPU, so the tests that need one are pinned to it. A second run starts from the first, so
// that most tests find their machine's cache warm.

import evenload { Division, Item, Method, divide }
import random

const machine_count = 8
const gpu_machine = 0

data Test { name: Text, duration: Duration, needs_gpu: Bool }

// A real runner would read the durations from its last run. Here most tests are quick, and a few
// take minutes.
fn sample_suite() -> List<Test> {
  var rng = random.new(7)
  List.filled_by(300, number => Test {
    name: "test_{number}",
    duration: Duration.from_ms(500 + (rng.below(240_000) >> rng.below(7))),
    needs_gpu: number % 25 == 0,
  })
}

fn as_item(test: Test) -> Item {
  Item { weight: test.duration.ms(), pin: if test.needs_gpu { gpu_machine } else { none } }
}

fn print_plan(suite: [Test], plan: Division) {
  for machine, group in plan.groups {
    longest = group.items.map(at => suite[at]).max_by(test => test.duration)?.name else "none"
    time = Duration.from_ms(group.load)
    Console.print("machine {machine}: {group.items.size} tests in {time}, the longest {longest}")
  }
}

// Adds a test, and divides the suite again.
fn print_second_run(items: [Item], first: Division) {
  var next = List.filled_by(items.size, at => Item { ..items[at], last_group: first.group_of[at] })
  next.push(Item { weight: 45s.ms() })
  second = divide(next, machine_count)

  afresh = divide(next.map(item => Item { ..item, last_group: none }), machine_count)
  moved_afresh =
    List.filled_by(items.size, at => at).count(at => afresh.group_of[at] != first.group_of[at])

  Console.print("\nIn a second run, with one more test:")
  Console.print(
    "from the first run: {second.moved.size} tests move, and the gap is {second.gap} ms"
  )
  Console.print("afresh: {moved_afresh} tests move, and the gap is {afresh.gap} ms")
}

fn main() {
  suite = sample_suite()
  items = suite.map(as_item)
  plan = divide(items, machine_count)
  print_plan(suite, plan)

  Console.print("\nFrom the first machine's finish to the last's:")
  for method in Method.all {
    any_counts = divide(items, machine_count, method)
    equal_counts = divide(items, machine_count, method, equal_counts: true)
    Console.print("{method}: {any_counts.gap} ms, or {equal_counts.gap} ms with equal counts")
  }

  print_second_run(items, plan)
}
