fn holding(counts: [Int]) -> List<Tally> { counts.map(count => Tally { count }) }

test "only as many groups go over the share as there are items left over" {
  var quota = Quota.for_adding(7, holding([0, 0, 0])) else panic("empty groups can be evened out")
  expect quota.admit(1) and quota.admit(2)
  expect not quota.admit(2) and not quota.admit(3) and quota.admit(1)
}

test "there's no quota if too few items are left to fill the smaller groups" {
  expect Quota.for_adding(2, holding([3, 0])) is not none
  expect Quota.for_adding(1, holding([3, 0])) is none
  expect Quota.for_adding(1, holding([2, 2, 0])) is not none
  expect Quota.for_adding(0, holding([2, 2, 0])) is none
}

test "the preferred items get their places first, and the others get those that are left" {
  var quota = Quota.for_adding(4, holding([0, 0])) else panic("empty groups can be evened out")
  var counts: List<Int> = [0, 0]
  wanted: List<Int?> = [0, 0, 0, 1]
  expect quota.admit_preferring([none, none, 0, none], wanted, edit counts) == [0, none, 0, 1]
  expect counts == [2, 1]
}
