// Short ways to write items and read a division, for the worked examples.

import evenload { Division, Item }

pub fn weighing(weights: [Int]) -> List<Item> { weights.map(weight => Item { weight }) }

pub fn was_in(last_group: Int, weight: Int) -> Item { Item { weight, last_group } }

pub fn stuck_in(last_group: Int, weight: Int) -> Item { Item { weight, last_group, sticky: true } }

pub fn loads(division: Division) -> List<Int> { division.groups.map(group => group.load) }
