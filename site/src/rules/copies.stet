part of policy

// The proof that `variations` lists each policy exactly once.

proof fn one_more_question(
  base: Policy,
  found: [Policy],
  done: [Question],
  question: Question,
  wanted: Policy,
) {
  require not done.has(question)
  require every other: Policy {
    copies(found, other) == if base.agrees_with(other, done) { 1 } else { 0 }
  }

  claim copies(found.flat_map(policy => policy.answers(question)), wanted)
    == if base.agrees_with(wanted, done + [question]) { 1 } else { 0 }

  copies_of_answers(found, base.card(question), wanted)
}

proof fn copies_of_answers(found: [Policy], card: Card, wanted: Policy) {
  require every policy in found { policy.card(card.question()) == card }
  claim copies(found.flat_map(policy => policy.answers(card.question())), wanted)
    == copies(found, wanted.playing(card))

  if found.last() is some(last) {
    copies_of_answers(found[..found.size - 1], card, wanted)
    prove copies(last.answers(card.question()), wanted)
        == if last == wanted.playing(card) { 1 } else { 0 } by {
      cases card
    }
  }
}
