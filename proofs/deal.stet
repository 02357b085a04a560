// Why every card and group in a deal is a real one.

part of deal

spec fn are_cards(cards: [Card], size: Int) -> Bool {
  every card in cards { 0 <= card.at < size }
}

spec fn has_a_group_for_each(groups: [Int], layout: Layout) -> Bool {
  groups.size == layout.free.size and every group in groups { 0 <= group < layout.tallies.size }
}

spec fn Deck.is_part_of(self, size: Int) -> Bool {
  are_cards(@passed, size)
    and are_cards(@ahead, size)
    and @passed.size + @ahead.size <= size <= Size.max_items()
    and @steps_back_left >= 0
}
