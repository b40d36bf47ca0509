// The retunings that the page works out by itself.
//
// They all go downhill, by moving some set of notes together. The cost is a sum of convex functions
// of the differences between notes, which is called L♮-convex. So if no set of notes gains by
// moving one unit, no tuning at all is better (Murota, Discrete Convex Analysis, chapter 7).
import ./chords { Chord, score, squared_error }
import ./intervals { Interval, fifth }
import ./notes { Note }
import ./temperaments { Temperament }
import ./tuning { Distance, Party, Tuning, party_where }

// There are few runs of neighbors, and moving those gets most of the way quickly.
const runs_of_neighbors: List<Party> =
  List.filled_by(12 * 12, run => party_where(note => (note + run) % 12 <= run / 12))

const all_parties: List<Party> =
  List.filled_by(1 << 12, bits => party_where(note => (bits >> note) & 1 == 1))

// Makes the chords as sweet as the locks allow. Whatever they don't decide is shared out evenly.
pub fn favor(tuning: Tuning, played: [Chord]) -> Tuning {
  // The score that the page states never gets worse.
  claim score(result, played) <= score(tuning, played)
  claim result.locks == tuning.locks

  settle(tuning, Goal(chords.intervals_in(played), temperaments.adjustments(:equal)))
}

// Gets as near to a temperament as the locks allow.
pub fn approach(tuning: Tuning, temperament: Temperament) -> Tuning {
  claim result.locks == tuning.locks

  settle(tuning, Goal([], temperaments.adjustments(temperament)))
}

// Where picking each historical tuning would lead.
pub fn approach_all(tuning: Tuning) -> List<Tuning> {
  claim result.size == Temperament.all.size
  claim every wanted: Temperament { result[Int(wanted)] == approach(tuning, wanted) }

  Temperament.all.map(temperament => approach(tuning, temperament))
}

pub data Figure { score: Int, is_lowest: Bool }

pub fn compare(tunings: [Tuning], played: [Chord]) -> List<Figure> {
  claim result.size == tunings.size
  claim every at in 0..result.size {
    result[at].score == score(tunings[at], played)
      and result[at].is_lowest == every other in result { result[at].score <= other.score }
  }

  scores = tunings.map(tuning => score(tuning, played))
  scores.map(one => Figure { score: one, is_lowest: scores.all(other => one <= other) })
}

// The terms are the first two parts of the cost again, in a form that's quick to try a move on.
type Goal {
  heard: List<Interval>,
  fifths: [Int; 12],
  heard_terms: List<Term>,
  fifth_terms: List<Term>,
}

// An interval's share of the cost. It's nothing when the top's offset is `rise` above the root's.
data Term { root: Note, top: Note, rise: Int, weight: Int }

fn Term.of(interval: Interval, wanted_error: Int, weight: Int) -> Term {
  Term {
    root: interval.root,
    top: interval.top(),
    rise: wanted_error - interval.kind.equal_error,
    weight,
  }
}

fn Goal.new(heard: [Interval], fifths: [Int; 12]) -> Goal {
  heard_terms =
    intervals.all.map(interval => Term.of(interval, 0, heard.count(it => it == interval)))
  Goal {
    heard,
    fifths,
    heard_terms: heard_terms.filter(term => term.weight > 0),
    fifth_terms: List.filled_by(12, root => Term.of(fifth(root), fifths[root], 1)),
  }
}

// The intervals that were heard come first. A tie goes to the tuning that's nearer the goal's
// fifths, and then to the one that's nearer concert pitch.
type Cost = (Int, Int, Int)

fn Goal.cost(self, tuning: Tuning) -> Cost {
  var distance = 0
  for root, wanted in @fifths {
    miss = tuning.error(fifth(root)) - wanted
    distance += miss * miss
  }

  (squared_error(tuning, @heard), distance, tuning.offsets[notes.note_a].abs())
}

// Nearly every party would go uphill either way, and this tells so without moving it.
fn Goal.is_stuck(self, tuning: Tuning, party: Party, step: Distance) -> Bool {
  for_heard = least_change(@heard_terms, tuning, party, step)
  for_heard > 0 or (for_heard == 0 and least_change(@fifth_terms, tuning, party, step) > 0)
}

// What a step up or down would add to the terms, whichever is less.
fn least_change(terms: [Term], tuning: Tuning, party: Party, step: Distance) -> Int {
  var pull = 0, stiffness = 0
  for term in terms {
    if party[term.root] == party[term.top] { continue }
    miss = tuning.offsets[term.top] - tuning.offsets[term.root] - term.rise
    pull += term.weight * (if party[term.top] { miss } else { -miss })
    stiffness += term.weight
  }

  step * (step * stiffness - 2 * pull.abs())
}

fn settle(start: Tuning, goal: Goal) -> Tuning {
  claim squared_error(result, goal.heard) <= squared_error(start, goal.heard)
  claim result.locks == start.locks

  var search = Search { goal, start, best: start, cost: goal.cost(start) }
  for step in [256, 64, 16, 4, 1] { search.descend(runs_of_neighbors, step) }
  for step in [32, 1] { search.descend(all_parties, step) }
  search.best
}

type Search { goal: Goal, start: Tuning, best: Tuning, cost: Cost }
  claim @cost.0 == squared_error(@best, @goal.heard) <= squared_error(@start, @goal.heard)
  claim @best.locks == @start.locks

// Moves parties up or down by a step, until none of them can lower the cost.
fn Search.descend(edit self, parties: [Party], step: Distance) {
  loop {
    cost_before = @cost
    for party in parties {
      if not @best.can_move_alone(party) or @goal.is_stuck(@best, party, step) { continue }
      while @try_move(party, step) or @try_move(party, -step) {}
    }

    if @cost == cost_before { return }
  }
}

fn Search.try_move(edit self, party: Party, distance: Distance) -> Bool {
  var trial = @best
  if not trial.shift(party, distance) { return false }
  cost = @goal.cost(trial)
  if cost >= @cost { return false }
  (@best, @cost) = (trial, cost)
  true
}
