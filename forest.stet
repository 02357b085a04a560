// Which items differencing has put together so far, and with which group.
//
// Items and groups are both numbered as nodes: first the items, and then the groups. Nodes that
// will end up together have the highest of them as their leader, which is a group as soon as they
// have met one.

const unjoined = -1

// For each item, the higher node that it was joined to when it stopped being a leader.
pub type Forest { joined_to: List<Int> }

pub fn Forest.new(item_count: Int) -> Forest {
  Forest { joined_to: List.filled(item_count, unjoined) }
}

// Puts together all that two leaders lead, and returns the one that still leads.
pub fn Forest.join(edit self, a: Int, b: Int) -> Int {
  @joined_to[min(a, b)] = max(a, b)
  max(a, b)
}

// Returns each item's group, once every item has met one.
pub fn Forest.groups(self) -> List<Int> {
  // A node is only ever joined to a higher one, whose group is then already known.
  item_count = @joined_to.size
  var group_of = List.filled(item_count, 0)
  for item, node in reverse @joined_to {
    group_of[item] = if node >= item_count { node - item_count } else { group_of[node] }
  }

  group_of
}
