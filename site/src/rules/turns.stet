// The rest of the rulebook: how families take turns to choose. None of this is ever run either.
import ./families { bound_for }
import ./rulebook { is_vacant, score }
import ./span { Span }
import ./village { Home }
import ./wishes { Wish }
import ./works { Works }

pub spec fn is_on_offer(works: Works, homes: [Home], plot: Span) -> Bool {
  opaque

  is_vacant(works, homes.map(home => home.plot), plot)
}

// Whether a house is vacant, and meets more than half of these wishes.
pub spec fn would_do(works: Works, homes: [Home], wishes: [Wish], plot: Span) -> Bool {
  is_on_offer(works, homes, plot) and 2 * score(works, plot, wishes) > wishes.size
}

// Whether no vacant house meets more of these wishes, and none to the west meets as many.
pub spec fn is_best(works: Works, homes: [Home], wishes: [Wish], plot: Span) -> Bool {
  met = score(works, plot, wishes)
  every other: Span {
    if is_on_offer(works, homes, other) {
      score(works, other, wishes) < met
        or (score(works, other, wishes) == met and plot.from <= other.from)
    }
  }
}

// Whether one family's turn leads from the homes `before` to those `after`. It takes the best
// house if that would do, and goes on waiting only if none would.
pub spec fn took_turn(works: Works, family: Int, before: [Home], after: [Home]) -> Bool {
  opaque

  wishes = bound_for(works.valley).get(family)?.wishes else return false
  if after == before {
    return every plot: Span { not would_do(works, before, wishes, plot) }
  }

  any plot: Span {
    after == before + [Home { family, plot }]
      and would_do(works, before, wishes, plot)
      and is_best(works, before, wishes, plot)
  }
}

// The same for a queue of families, who have one turn each, from first to last.
pub spec fn took_turns(works: Works, queue: [Int], before: [Home], after: [Home]) -> Bool {
  family = queue.last() else return after == before
  any count in 0..=after.size {
    took_turns(works, queue[..queue.size - 1], before, after[..count])
      and took_turn(works, family, after[..count], after)
  }
}

// Whether no vacant house meets more of a family's wishes than their home does.
pub spec fn has_no_regret(works: Works, homes: [Home], home: Home) -> Bool {
  wishes = bound_for(works.valley).get(home.family)?.wishes else return false
  every plot: Span {
    if is_on_offer(works, homes, plot) {
      score(works, plot, wishes) <= score(works, home.plot, wishes)
    }
  }
}

// Whether no vacant house would do for a family.
pub spec fn has_nowhere(works: Works, homes: [Home], family: Int) -> Bool {
  wishes = bound_for(works.valley).get(family)?.wishes else return false
  every plot: Span { not would_do(works, homes, wishes, plot) }
}

// A family takes the whole of a house, so no part of it is left over to become another.
pub proof fn moving_in_frees_no_house(works: Works, homes: [Home], home: Home) {
  require is_on_offer(works, homes, home.plot)
  claim every plot: Span {
    if is_on_offer(works, homes + [home], plot) { is_on_offer(works, homes, plot) }
  }
}
