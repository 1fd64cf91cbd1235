test "there are 1,536 different policies" {
  expect all_policies().size == 1536
  expect Set.of(all_policies()).size == 1536
}

test "each card is offered under the question that it answers" (card: Card) {
  expect Question.all.filter(question => cards_for(question).has(card)) == [card.question()]
}

test "variations leave the other habits alone" {
  base = Policy { parking: :ends, favorite: :jade }
  expect base.variations([:momentum]) == [Policy { ..base, momentum: :finishes }, base]
  expect base.variations([]) == [base]
}
