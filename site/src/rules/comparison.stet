// Sets the crew's spots beside the best ones.
import fields { Fields }

import ./cell { Cell, are_distinct }
import ./deck { Deck }
import ./round { Round }
import ./shielding { Dose }

pub data Spot { cell: Cell, dose: Dose }

pub data Comparison { member: Size, chosen: Spot, best: Spot }
pub Comparison is Fields

pub fn Comparison.extra_dose(self) -> Dose { @chosen.dose - @best.dose }

// Lists the crew from the safest down. Whoever found a best spot or tied with one is paired with
// it, and the others get the rest. So nobody is blamed for a good choice, or seems to beat the
// best.
pub fn compare(round: Round) -> List<Comparison> {
  // Each of the crew has one row, which shows where they stand.
  claim result.size == round.crew.size
  claim every member in 0..round.crew.size { result.count(pair => pair.member == member) == 1 }
  claim every pair in result { pair.chosen.cell == round.crew[pair.member] }

  // So does each best spot, and it's the row of whoever stands in it.
  claim is_permutation(result.map(pair => pair.best.cell), round.outcome().best)
  claim every pair in result {
    if round.outcome().best.has(pair.chosen.cell) { pair.best == pair.chosen }
  }

  // The doses are the deck's, and they add up to the totals that are shown above the table.
  claim every pair in result {
    pair.chosen.dose == round.deck.dose(pair.chosen.cell)
      and pair.best.dose == round.deck.dose(pair.best.cell)
  }

  claim result.sum(pair => pair.chosen.dose) == round.outcome().crew_dose
  claim result.sum(pair => pair.best.dose) == round.outcome().best_dose

  // Nobody seems to beat the best, and the safest come first.
  claim every pair in result { pair.best.dose <= pair.chosen.dose }
  claim every row in 1..result.size { result[row - 1].chosen.dose <= result[row].chosen.dose }

  // Nobody is charged extra while a best spot with their own dose is set beside someone worse off.
  claim every mine in result {
    every theirs in result {
      if mine.chosen.dose == theirs.best.dose and theirs.best.dose < theirs.chosen.dose {
        mine.best.dose == mine.chosen.dose
      }
    }
  }

  (deck, crew, best) = (round.deck, round.crew, round.outcome().best)
  members = safest_first(deck, crew)
  chosen = members.map(member => crew[member])
  paired = partners(deck, chosen, best)
  pairs = List.filled_by(members.size, row => Comparison {
    member: members[row],
    chosen: spot(deck, chosen[row]),
    best: spot(deck, paired[row]),
  })

  // One column is the crew's cells in another order.
  proof all_are_taken(chosen, crew)

  // The other is the best spots in another order.
  proof all_are_taken(paired, best)
  prove pairs.map(pair => pair.best.cell) == paired
  prove pairs.map(pair => pair.chosen.cell) == chosen
  prove pairs.sum(pair => pair.chosen.dose) == chosen.sum(cell => deck.dose(cell))
  prove pairs.sum(pair => pair.best.dose) == paired.sum(cell => deck.dose(cell))

  // Whoever is worse off comes later, so they had the later pick.
  prove every later in 0..chosen.size {
    every row in 0..later { deck.dose(chosen[row]) <= deck.dose(chosen[later]) }
  }

  pairs
}

fn safest_first(deck: Deck, crew: [Cell]) -> List<Int> {
  claim result.size == crew.size
  claim every member in result { 0 <= member < crew.size }
  claim every member in 0..crew.size { result.count(listed => listed == member) == 1 }
  claim result.all_distinct(member => member)
  claim every row in 1..result.size {
    deck.dose(crew[result[row - 1]]) <= deck.dose(crew[result[row]])
  }

  List.filled_by(crew.size, member => member).sorted_by(member => deck.dose(crew[member]))
}

// The best spot to set beside each chosen one.
fn partners(deck: Deck, chosen: [Cell], best: [Cell]) -> List<Cell> {
  proved require are_distinct(chosen) and are_distinct(best) and chosen.size == best.size
  claim result.size == chosen.size and are_distinct(result)
  claim every cell in result { best.has(cell) }
  claim every row in 0..chosen.size {
    if best.has(chosen[row]) { result[row] == chosen[row] }
  }

  // Nobody passes up a spot that they tie with, and leaves it to someone later.
  claim every later in 0..chosen.size {
    every row in 0..later {
      if result[later] != chosen[later] and are_tied(deck, chosen[row], result[later]) {
        are_tied(deck, chosen[row], result[row])
      }
    }
  }

  // A spot is always left. The exception is for a dose's sums, which overflow on no real deck.
  claim never panics except [prelude.Slice.sum]

  proof overlap_is_mutual(chosen, best)
  prove best.count(cell => not chosen.has(cell)) == best.size - best.count(cell => chosen.has(cell))
  var missed = best.filter(cell => not chosen.has(cell)), paired = List<Cell>()
  for at, cell in chosen {
    invariant missed.size == chosen[at..].count(other => not best.has(other))
    invariant paired.size == at and are_distinct(paired) and are_distinct(missed)
    invariant every spare in missed {
      best.has(spare) and not chosen.has(spare) and not paired.has(spare)
    }

    invariant every row in 0..at {
      best.has(paired[row])
        and if best.has(chosen[row]) {
          paired[row] == chosen[row]
        } else {
          not chosen.has(paired[row])
        }
    }

    invariant every row in 0..at {
      are_tied(deck, chosen[row], paired[row])
        or every spare in missed { not are_tied(deck, chosen[row], spare) }
    }

    tie = missed.find_where(spare => are_tied(deck, cell, spare))
    paired.push(if best.has(cell) { cell } else { missed.remove(tie else 0) })
  }

  paired
}

fn are_tied(deck: Deck, cell: Cell, other: Cell) -> Bool { deck.dose(cell) == deck.dose(other) }

// If as many different cells are taken from a list as it holds, that's all of them.
proof fn all_are_taken(taken: [Cell], cells: [Cell]) {
  require are_distinct(taken) and taken.size == cells.size
  require every cell in taken { cells.has(cell) }
  claim is_permutation(taken, cells)

  if taken.size > 0 {
    at = cells.find(taken[0]) else 0
    all_are_taken(taken[1..], cells[..at] + cells[at + 1..])
  }
}

// This is why a missed best spot is left for each of the crew who isn't in one.
proof fn overlap_is_mutual(these: [Cell], those: [Cell]) {
  require are_distinct(these) and are_distinct(those)
  claim these.count(cell => those.has(cell)) == those.count(cell => these.has(cell))

  if these.size > 0 { overlap_is_mutual(these[1..], those) }
}

fn spot(deck: Deck, cell: Cell) -> Spot { Spot { cell, dose: deck.dose(cell) } }
