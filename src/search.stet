// Chooses the stretches to outline. Of all the sets that meet the criteria and don't overlap, it
// takes the one with the most ore, then the fewest stretches, and then the least drilled length.
//
// It takes n log n steps for n pieces, so that it can run again as a criterion is stepped.
import ./holes { Hole }
import ./pieces { Piece }
import ./stretches { Criteria, Stretch, added_waste, are_apart, ore }

// The pieces from `first` up to `end`.
data Range { first: Size, end: Size }

// How good a set of stretches is. Scores compare field by field and the higher wins, so the
// amounts that should be small are negated.
data Score { ore: Int = 0, minus_stretches: Int = 0, minus_drilled: Int = 0 }
Score is Ordered

// Running totals over the pieces above a boundary. `surplus` is the copper beyond what the chosen
// grade asks for, so a range makes the grade if the surplus at its end is at least that at its top.
data Totals { ore: Int = 0, drilled: Int = 0, sampled: Int = 0, surplus: Int = 0 }

// A piece where a stretch could begin. `score` is the best above it, less the totals there, which
// lets starts be compared before their end is known.
data Start { score: Score, first: Size }
Start is Ordered

// Finds the best start whose surplus is at most a given one. It's a Fenwick tree of maxima, indexed
// by a surplus's place among all of them.
type Starts { surpluses: List<Int>, tree: List<Start?> }

fn Starts.new(totals: [Totals]) -> Starts {
  var surpluses = totals.map(total => total.surplus)
  surpluses.sort()
  Starts { tree: List<Start?>.filled(surpluses.size + 1, none), surpluses }
}

fn Starts.place_of(self, surplus: Int) -> Int {
  @surpluses.partition_point(other => other <= surplus)
}

fn better(one: Start?, other: Start?) -> Start? {
  max(one else return other, other else return one)
}

fn Starts.add(edit self, surplus: Int, start: Start) {
  var place = @place_of(surplus)
  while place < @tree.size {
    @tree[place] = better(@tree[place], start)
    place += place & -place
  }
}

fn Starts.best_up_to(self, surplus: Int) -> Start? {
  var best: Start? = none, place = @place_of(surplus)
  while place > 0 {
    best = better(best, @tree[place])
    place -= place & -place
  }

  best
}

// Cuts the hole wherever a run of waste is over the limit. Inside one of the zones that remain, any
// range is within the limit, and no stretch can reach outside its zone.
fn zones(pieces: [Piece], criteria: Criteria) -> List<Range> {
  var found = List<Range>(), run = 0
  for at, piece in pieces {
    run += added_waste(piece, criteria.grade)
    if ore(piece, criteria.grade) == 0 or piece.run_loss > criteria.max_waste { continue }

    if run <= criteria.max_waste and found.size > 0 {
      found[found.size - 1].end = at + 1
    } else {
      found.push(Range { first: at, end: at + 1 })
    }

    run = piece.run_loss
  }

  found
}

fn running_totals(pieces: [Piece], criteria: Criteria) -> List<Totals> {
  var total = Totals {}
  var totals: List<Totals> = [total]
  for piece in pieces {
    total.ore += ore(piece, criteria.grade)
    total.drilled += piece.span.length()
    total.sampled += piece.sampled()
    if piece.grade is some(grade) { total.surplus += (grade - criteria.grade) * piece.sampled() }
    totals.push(total)
  }

  totals
}

// Returns, for each boundary in a zone, where the stretch that ends there begins, in the best set
// of stretches above that boundary. It's none if that set has no stretch that ends there.
fn best_starts(zone: [Piece], criteria: Criteria) -> List<Size?> {
  totals = running_totals(zone, criteria)
  var starts = Starts.new(totals), next = 0
  var scores = List.filled(totals.size, Score {}), firsts = List<Size?>.filled(totals.size, none)
  for end in 1..totals.size {
    scores[end] = scores[end - 1]
    if ore(zone[end - 1], criteria.grade) == 0 { continue }

    // A piece becomes a possible start once it's the minimum length above the end.
    while next < end and totals[end].sampled - totals[next].sampled >= criteria.min_length {
      if ore(zone[next], criteria.grade) > 0 {
        starts.add(totals[next].surplus, Start {
          score: scores[next].opened_at(totals[next]),
          first: next,
        })
      }

      next += 1
    }

    start = starts.best_up_to(totals[end].surplus) else continue
    score = start.score.closed_at(totals[end])
    if score > scores[end] { (scores[end], firsts[end]) = (score, start.first) }
  }

  firsts
}

fn Score.opened_at(self, top: Totals) -> Score {
  Score {
    ore: @ore - top.ore,
    minus_stretches: @minus_stretches - 1,
    minus_drilled: @minus_drilled + top.drilled,
  }
}

fn Score.closed_at(self, bottom: Totals) -> Score {
  Score { ..self, ore: @ore + bottom.ore, minus_drilled: @minus_drilled - bottom.drilled }
}

fn best_ranges(pieces: [Piece], zone: Range, criteria: Criteria) -> List<Range> {
  firsts = best_starts(pieces[zone.first..zone.end], criteria)
  var ranges = List<Range>(), end = zone.end - zone.first
  while end > 0 {
    if firsts[end] is some(first) {
      ranges.push(Range { first: zone.first + first, end: zone.first + end })
      end = first
    } else {
      end -= 1
    }
  }

  ranges.reversed()
}

// The search only proposes. Each stretch is checked here, so a slip in it can't outline a bad one.
pub fn find_stretches(hole: Hole, criteria: Criteria) -> List<Stretch> {
  claim every stretch in result { stretch.meets(hole, criteria) }
  claim are_apart(result)

  ranges = zones(hole.pieces, criteria).flat_map(zone => best_ranges(hole.pieces, zone, criteria))
  var found = List<Stretch>()
  for range in ranges {
    stretch = Stretch.of(hole, range.first, range.end, criteria)
      else panic("the search proposed a stretch that misses the criteria")
    if found.last() is some(above) and above.span.bottom > stretch.span.top {
      panic("the search proposed stretches that overlap")
    }

    found.push(stretch)
  }

  found
}
