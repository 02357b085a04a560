// Where the items are while a division is being worked out, and what each group adds up to.

// Tallies are ordered by load and then by count, so that items which weigh nothing get spread out.
pub data Tally { load: Int = 0, count: Int = 0 }

pub Tally is Ordered

pub fn Tally.with_item(self, weight: Int) -> Tally {
  Tally { load: @load + weight, count: @count + 1 }
}

pub fn Tally.plus(self, other: Tally) -> Tally {
  Tally { load: @load + other.load, count: @count + other.count }
}

fn Tally.without_item(self, weight: Int) -> Tally {
  Tally { load: @load - weight, count: @count - 1 }
}

// `item` is a position in the caller's list.
pub data Placed { item: Int, weight: Int, group: Int }

// A weight and a group. Items of that weight can stand in for each other there.
pub type Place = (Int, Int)

// Pinned items have a list of their own, in which no method changes an item's group.
pub type Layout {
  pub readonly pinned: List<Placed>,
  pub readonly free: List<Placed>,
  pub readonly tallies: List<Tally>,
}
  claim every placed in @pinned { 0 <= placed.group < @tallies.size and placed.weight >= 0 }
  claim every placed in @free { 0 <= placed.group < @tallies.size and placed.weight >= 0 }

  // The tallies are never out of date.
  claim every group, tally in @tallies {
    tally.load == load_in(@pinned, group) + load_in(@free, group)
      and tally.count == count_in(@pinned, group) + count_in(@free, group)
  }

  claim every tally in @tallies { tally.load >= 0 and tally.count >= 0 }
  claim total_count(@tallies) == @pinned.size + @free.size

  // There is a group, and any group's tally could hold all of the items without overflowing.
  claim @tallies.size >= 1
  claim total_load(@tallies) <= Int.max_value() and total_count(@tallies) <= Size.max_items()

pub spec fn total_load(tallies: [Tally]) -> Int { tallies.sum(tally => tally.load) }

pub spec fn total_count(tallies: [Tally]) -> Int { tallies.sum(tally => tally.count) }

pub spec fn load_in(all: [Placed], group: Int) -> Int {
  all.sum(placed => if placed.group == group { placed.weight } else { 0 })
}

pub spec fn count_in(all: [Placed], group: Int) -> Int {
  all.count(placed => placed.group == group)
}

// Whether two layouts differ only in their free items' groups and order.
pub spec fn have_same_items(a: Layout, b: Layout) -> Bool {
  a.pinned == b.pinned
    and a.tallies.size == b.tallies.size
    and is_permutation(without_groups(a.free), without_groups(b.free))
}

pub spec fn without_groups(all: [Placed]) -> [(Int, Int)] {
  all.map(placed => (placed.item, placed.weight))
}

pub fn Layout.new(group_count: Int) -> Layout {
  proved require group_count >= 1

  Layout { pinned: [], free: [], tallies: List.filled(group_count, Tally {}) }
}

pub spec fn Layout.can_take(self, placed: Placed) -> Bool {
  0 <= placed.group < @tallies.size
    and 0 <= placed.weight <= Int.max_value() - total_load(@tallies)
    and total_count(@tallies) < Size.max_items()
}

pub fn Layout.pin(edit self, placed: Placed) {
  proved require @can_take(placed)
  claim never panics

  @tallies[placed.group] = @tallies[placed.group].with_item(placed.weight)
  @pinned.push(placed)
}

pub fn Layout.place(edit self, placed: Placed) {
  proved require @can_take(placed)
  claim never panics

  @tallies[placed.group] = @tallies[placed.group].with_item(placed.weight)
  @free.push(placed)
}

// Counts that are within one of each other only stay so if an item goes to a smaller group.
pub fn Layout.permits_a_move(self, from: Int, to: Int, equal_counts: Bool) -> Bool {
  not equal_counts or @tallies[from].count > @tallies[to].count
}

// Puts the free item at position `at` in another group.
pub fn Layout.move(edit self, at: Int, to: Int) {
  proved require 0 <= at < @free.size and 0 <= to < @tallies.size
  claim without_groups(@free) == without_groups(old @free)
  claim never panics

  placed = @free[at]
  @tallies[placed.group] = @tallies[placed.group].without_item(placed.weight)
  @tallies[to] = @tallies[to].with_item(placed.weight)
  @free[at].group = to
}

// Exchanges the free items at two positions, which weigh the same. Each position keeps its group.
pub fn Layout.trade_places(edit self, a: Int, b: Int) {
  proved require 0 <= a < @free.size and 0 <= b < @free.size and @free[a].weight == @free[b].weight
  claim have_same_items(self, old self) and @has_places_of(old self)
  claim never panics

  item = @free[a].item
  @free[a].item = @free[b].item
  @free[b].item = item
  prove without_groups(@free)
    == without_groups(old @free)
      .with_item_at(a, without_groups(old @free)[b])
      .with_item_at(b, without_groups(old @free)[a])
}

// Whether the two layouts have the same weight in the same group at each position.
pub spec fn Layout.has_places_of(self, other: Layout) -> Bool {
  @tallies == other.tallies and @free.size == other.free.size and every at, placed in @free {
    placed.weight == other.free[at].weight and placed.group == other.free[at].group
  }
}

// For a layout of just some of the caller's items, gives each its position in the whole list.
pub fn Layout.renumber(edit self, positions: [Int]) {
  proved require every placed in @pinned + @free { 0 <= placed.item < positions.size }
  claim @is_renumbered(old self, positions)
  claim never panics

  @pinned = @pinned.map(placed => Placed { ..placed, item: positions[placed.item] })
  @free = @free.map(placed => Placed { ..placed, item: positions[placed.item] })
}

pub spec fn Layout.is_renumbered(self, before: Layout, positions: [Int]) -> Bool {
  @tallies == before.tallies
    and @pinned.size == before.pinned.size
    and @free.size == before.free.size
    and starts_with_renumbered(@pinned, before.pinned, positions)
    and starts_with_renumbered(@free, before.free, positions)
}

pub spec fn starts_with_renumbered(all: [Placed], before: [Placed], positions: [Int]) -> Bool {
  all.size >= before.size and every at, placed in before {
    positions.get(placed.item) == all[at].item
      and all[at].weight == placed.weight
      and all[at].group == placed.group
  }
}

// Returns the load that shares a group with the free item at position `at`.
pub fn Layout.rest(self, at: Int) -> Int { rest_of(@free[at], @tallies) }

fn rest_of(placed: Placed, tallies: [Tally]) -> Int { tallies[placed.group].load - placed.weight }

// Lists the free items heaviest first, and those of the same weight by rising rest.
pub fn Layout.sort_free(edit self) {
  claim have_same_items(self, old self) and @tallies == old @tallies
  claim @is_sorted() and is_permutation(@free, old @free)
  claim never panics

  @free.sort_by(placed => (-placed.weight, rest_of(placed, @tallies)))
}

pub spec fn Layout.is_sorted(self) -> Bool {
  every j in 0..@free.size {
    every i in 0..j {
      @free[i].weight > @free[j].weight
        or (@free[i].weight == @free[j].weight and @rest(i) <= @rest(j))
    }
  }
}

pub fn Layout.in_item_order(self) -> List<Placed> {
  claim is_permutation(result, @pinned + @free) and result.sorted((a, b) => a.item < b.item)

  var all = @pinned + @free
  all.sort_by_int(placed => placed.item)
  all
}
