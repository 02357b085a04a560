// Which items differencing has put together so far, and with which group.
//
// Items and groups are both numbered as nodes: first the items, and then the groups. Nodes that
// will end up together have the highest of them as their leader, which is a group as soon as they
// have met one.

import ./choice { counts_after }
import ./layout { Tally }

const unjoined = -1

pub type Forest {
  // For each item, the higher node that it was joined to when it stopped being a leader.
  joined_to: List<Int>,

  // For each item, where following `joined_to` would end.
  leaders: ProofOnly<List<Int>>,

  // What each group held before any item met it.
  pub readonly start: ProofOnly<List<Tally>>,
}
  claim @leaders.size == @joined_to.size
  claim every item, leader in @leaders { item <= leader and @is_leader(leader) }
  claim every item, node in @joined_to {
    if node == unjoined {
      @leader_of(item) == item
    } else {
      item < node and item < @leader_of(item) and @leader_of(item) == @leader_of(node)
    }
  }

pub spec fn Forest.item_count(self) -> Int { @leaders.size }

pub spec fn Forest.node_count(self) -> Int { @leaders.size + @start.size }

pub spec fn Forest.has_nodes_of(self, other: Forest) -> Bool {
  @item_count() == other.item_count() and @start == other.start
}

spec fn Forest.leader_of(self, node: Int) -> Int { @leaders.get(node) else node }

pub spec fn Forest.is_leader(self, node: Int) -> Bool {
  0 <= node < @node_count() and @leader_of(node) == node
}

// How many items a node leads. For a group, that includes those that it started with.
pub spec fn Forest.count_under(self, node: Int) -> Int {
  @leaders.count_of(node) + (@start.get(node - @item_count())?.count else 0)
}

pub fn Forest.new(item_count: Int, start: [Tally]) -> Forest {
  proved require 0 <= item_count <= Size.max_items()
  claim result.is_fresh(item_count) and result.start == start

  Forest {
    joined_to: List.filled(item_count, unjoined),
    leaders: proof_only(range_list(0, item_count)),
    start: proof_only(start),
  }
}

// Whether each node still leads only itself.
pub spec fn Forest.is_fresh(self, item_count: Int) -> Bool {
  @item_count() == item_count and every node in 0..@node_count() {
    @is_leader(node)
      and @count_under(node) == if node < item_count { 1 } else { @start[node - item_count].count }
  }
}

// Puts together all that two leaders lead, and returns the one that still leads. Two groups are
// never joined.
pub fn Forest.join(edit self, a: Int, b: Int) -> Int {
  proved require @is_leader(a) and @is_leader(b) and a != b and min(a, b) < @item_count()
  claim result == max(a, b) and @has_joined(old self, min(a, b), result)
  claim never panics

  (low, high) = (min(a, b), max(a, b))
  proof followers_change_leader(@leaders, low, high)
  @joined_to[low] = high
  @leaders = proof_only(@leaders.map(leader => if leader == low { high } else { leader }))
  high
}

// Whether this is `before`, except that `high` has taken over all that `low` led.
pub spec fn Forest.has_joined(self, before: Forest, low: Int, high: Int) -> Bool {
  @has_nodes_of(before)
    and @count_under(high) == before.count_under(high) + before.count_under(low)
    and every node in 0..@node_count() {
      @is_leader(node) == (before.is_leader(node) and node != low)
        and (node == low or node == high or @count_under(node) == before.count_under(node))
    }
}

// Returns each item's group, once every item has met one.
pub fn Forest.groups(self) -> List<Int> {
  proved require every item in 0..@item_count() { not @is_leader(item) }
  claim result.size == @item_count() and every group in result { 0 <= group < @start.size }
  claim every g, count in counts_after(result, @start) { count == @count_under(@item_count() + g) }
  claim never panics

  // A node is only ever joined to a higher one, whose group is then already known.
  item_count = @joined_to.size
  var group_of = List.filled(item_count, 0)
  for item, node in reverse @joined_to {
    // The leader of each item is a group by now.
    invariant every done in item..item_count { group_of[done] == @leaders[done] - item_count }

    group_of[item] = if node >= item_count { node - item_count } else { group_of[node] }
  }

  proof renumbering_keeps_counts(@leaders, group_of, item_count)
  group_of
}

proof fn followers_change_leader(leaders: [Int], low: Int, high: Int) {
  require low != high

  spec after = leaders.map(leader => if leader == low { high } else { leader })
  claim after.count_of(high) == leaders.count_of(high) + leaders.count_of(low)
  claim every node: Int {
    node == low or node == high or after.count_of(node) == leaders.count_of(node)
  }
}

proof fn renumbering_keeps_counts(nodes: [Int], groups: [Int], offset: Int) {
  require groups.size == nodes.size, every at, group in groups { group == nodes[at] - offset }
  claim every g: Int { groups.count_of(g) == nodes.count_of(offset + g) }

  if nodes.size > 0 {
    renumbering_keeps_counts(nodes[..nodes.size - 1], groups[..nodes.size - 1], offset)
  }
}
