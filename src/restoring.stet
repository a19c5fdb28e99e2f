// Wins back promised berths, once the search for fewer moves has shuffled the boats. It anneals by
// the same trades, but weighs the number of changed boats, and never keeps an extra move.
part of annealing

// At temperature t, a trade that changes one more boat is made with the probability exp(-1 / t).
// These and the next two were tuned on made-up seasons of 20 to 500 berths.
const first_restoring_temperature = 2.0
const last_restoring_temperature = 0.15

// Some berths can only be won back by way of an extra move. So a trade that adds one is sometimes
// made anyway, and some more trials then try to get rid of it.
const detour_chance = 0.02
const trials_per_detour = 30

// For each boat, how many of its promised periods it spends in other berths.
type Tally { astray: List<Int>, changed: Int }

fn Tally.new(puzzle: Puzzle, routes: [Route]) -> Tally {
  var astray = List.filled(routes.size, 0)
  for boat, promise in puzzle.promised {
    for step, berth in promise.berths {
      astray[boat] += Int(routes[boat][promise.first_step + step] != berth)
    }
  }

  Tally { changed: astray.count(count => count > 0), astray }
}

inline fn promised_berth(occupant: Occupant, period: Size, puzzle: Puzzle) -> Size? {
  :visitor(boat) = occupant else return none
  puzzle.promised[boat].berth_at(period - puzzle.spans[boat].start)
}

inline fn Tally.shift(edit self, occupant: Occupant, from: Place, to: Size, puzzle: Puzzle) {
  :visitor(boat) = occupant else return
  promised = promised_berth(occupant, from.period, puzzle) else return
  was_changed = @astray[boat] > 0
  @astray[boat] += Int(promised == from.berth) - Int(promised == to)
  @changed += Int(@astray[boat] > 0) - Int(was_changed)
}

data Swap { a: Size, b: Size, trade: Trade }

// Doing this again undoes it.
fn Board.swap(edit self, swap: Swap, edit tally: Tally, puzzle: Puzzle) {
  Swap { a, b, trade } = swap
  for period in trade.start..trade.end {
    tally.shift(@at(a, period), Place { berth: a, period }, b, puzzle)
    tally.shift(@at(b, period), Place { berth: b, period }, a, puzzle)
    @cells.swap(@index(a, period), @index(b, period))
  }
}

// Wherever a boat isn't in its promised berth, both where it lies and where it should.
fn Board.changes(self, puzzle: Puzzle) -> List<Place> {
  var places = List<Place>()
  for berth in 0..puzzle.berth_count {
    for period in 0..@period_count {
      promised = promised_berth(@at(berth, period), period, puzzle) else continue
      if promised != berth {
        places.extend([Place { berth, period }, Place { berth: promised, period }])
      }
    }
  }

  places
}

// Picks a trade for the boat in this place, if there's a boat and the trade fits. Adds its work to
// `done`.
fn Board.propose(self, place: Place, puzzle: Puzzle, edit done: Int, edit rng: Rng) -> Swap? {
  // Keeping the tally makes these trials about twice as dear as those for fewer moves.
  done += 2 * work_per_trial
  Place { berth, period } = place
  if @at(berth, period) is not :visitor(_) { return none }

  // Half of a changed boat's trials send it straight to its promised berth.
  other = match promised_berth(@at(berth, period), period, puzzle) {
    some(promised) if promised != berth and rng.below(2) == 0 => promised
    else => rng.below(puzzle.berth_count)
  }

  if other == berth or not @can_trade(berth, other, period, puzzle.fitting) { return none }

  trade = @trade_around(berth, other, period, puzzle.fitting, edit rng)
  done += 2 * work_per_period * trade.periods_seen
  Swap { a: berth, b: other, trade }
}

// A place beside either end of the swap, in either of its berths.
fn Swap.pick_end(self, period_count: Size, edit rng: Rng) -> Place {
  edge = if rng.below(2) == 0 { @trade.start } else { @trade.end }
  Place {
    berth: if rng.below(2) == 0 { @a } else { @b },
    period: (edge - rng.below(2)).clamp(0, period_count - 1),
  }
}

fn Swap.has_berths_of(self, other: Swap) -> Bool {
  (@a == other.a and @b == other.b) or (@a == other.b and @b == other.a)
}

// Makes the swap, and if it adds moves, looks for more swaps nearby that take them away again.
// Leaves all that it made in `made`, and returns the moves that they add.
fn Board.swap_with_detour(
  edit self,
  first: Swap,
  puzzle: Puzzle,
  edit tally: Tally,
  edit made: List<Swap>,
  edit done: Int,
  edit rng: Rng,
) -> Int {
  @swap(first, edit tally, puzzle)
  made.clear()
  made.push(first)

  var cost = first.trade.cost
  for _ in 0..trials_per_detour {
    if cost <= 0 { break }

    place = made[rng.below(made.size)].pick_end(@period_count, edit rng)
    next = @propose(place, puzzle, edit done, edit rng) else continue
    if next.trade.cost > 0 or next.has_berths_of(first) { continue }

    @swap(next, edit tally, puzzle)
    made.push(next)
    cost += next.trade.cost
  }

  cost
}

// Anneals from `routes` until it has done `work`, or has `goal` moves and no changed boat. It
// returns the best routes that it had at the end of a stage, or else those that it was given.
pub fn restore(
  puzzle: Puzzle,
  routes: [Route],
  goal: Int,
  work: Int,
  edit rng: Rng,
) -> List<Route> {
  var board = Board(puzzle, routes), tally = Tally(puzzle, routes), made = List<Swap>(), done = 0
  var best = copy routes, best_score = puzzle.score(routes), move_count = best_score.0
  while done < work and best_score > (goal, 0) {
    cooling = (last_restoring_temperature / first_restoring_temperature).pow(F64(done) / F64(work))
    chance_per_change = (-1.0 / (first_restoring_temperature * cooling)).exp()
    sites = board.changes(puzzle) + board.moves(puzzle)
    stage_end = done + board.stage_work(work)
    while done < stage_end and (move_count, tally.changed) > (goal, 0) {
      place = match rng.choice(sites) {
        some(site) if rng.below(2) == 0 => site
        else => pick_place(puzzle, sites, edit rng)
      }

      first = board.propose(place, puzzle, edit done, edit rng) else continue
      if first.trade.cost > 0 and not rng.chance(detour_chance) { continue }

      changed_before = tally.changed
      cost = board.swap_with_detour(first, puzzle, edit tally, edit made, edit done, edit rng)
      added = tally.changed - changed_before
      if cost < 0 or (cost == 0 and (added <= 0 or rng.chance(chance_per_change.powi(added)))) {
        move_count += cost
      } else {
        for swap in reverse made { board.swap(swap, edit tally, puzzle) }
      }
    }

    if (move_count, tally.changed) < best_score {
      (best, best_score) = (board.routes(puzzle), (move_count, tally.changed))
    }
  }

  best
}
