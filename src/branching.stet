// The exhaustive search, by branch and bound, for when annealing and the bound don't meet. Each
// branch settles whether one boat is in one pool in one period, and is given up as soon as the
// relaxation shows that nothing in it can beat the best routes so far.
import ./pools { Pools }
import ./puzzle { Progress, Puzzle }
import ./relaxation { Decision, Relaxation, falling_pace }

pub const passes_per_branch = 50

// Of the boats and periods that aren't settled, picks the one that the relaxation was least sure
// of, where room is dear. `changes` counts how often each has changed pools.
fn next_decision(
  puzzle: Puzzle,
  pools: Pools,
  relaxation: Relaxation,
  changes: [List<Int>],
) -> Decision? {
  claim if result is some(decision) { decision.is_inside }

  var chosen: Decision? = none, highest_score = -1
  for boat, route in relaxation.routes {
    for step, pool in route {
      period = puzzle.spans[boat].start + step
      score = changes[boat][step] * relaxation.price(pools.cell(period, pool))
      if score > highest_score and not relaxation.is_settled(boat, period) {
        chosen = Decision { boat, period, pool, is_inside: true }
        highest_score = score
      }
    }
  }

  chosen
}

// Works on the branch that the relaxation's decisions describe. Returns a decision to split it by,
// or none if it's done with. If every boat is settled, it has just one set of routes, which has
// been tried.
fn explore(
  puzzle: Puzzle,
  pools: Pools,
  edit relaxation: Relaxation,
  edit progress: Progress,
) -> Decision? {
  claim if result is some(decision) { decision.is_inside }
  claim progress.moves_needed == old progress.moves_needed

  var changes = relaxation.routes.map(route => List.filled(route.size, 0))
  var previous = copy relaxation.routes, best = puzzle.count_moves(progress.routes)
  for pass in 0..passes_per_branch {
    bound = try relaxation.evaluate(puzzle, pools)
    if relaxation.has_room(pools) and pools.count_moves(relaxation.routes) < best {
      progress.routes = pools.choose_berths(puzzle, relaxation.routes)
      best = puzzle.count_moves(progress.routes)
    }

    if bound >= best { return none }

    for boat, route in relaxation.routes {
      for step, pool in route {
        changes[boat][step] += Int(pool != previous[boat][step])
        previous[boat][step] = pool
      }
    }

    relaxation.adjust(pools, falling_pace(0.1, 0.005, pass, passes_per_branch))
  }

  next_decision(puzzle, pools, relaxation, changes)
}

// For proofs, a plan is each boat's pool in each period.
type Layout = List<List<Size>>

spec fn follows(layout: Layout, decision: Decision) -> Bool {
  is_inside =
    layout.get(decision.boat) is some(pools) and pools.get(decision.period) == decision.pool
  is_inside == decision.is_inside
}

spec fn is_in_branch(layout: Layout, path: [Decision]) -> Bool {
  every decision in path { follows(layout, decision) }
}

// The layout is in a branch that comes after the path's. Each decision is tried inside first.
spec fn is_after(layout: Layout, path: [Decision]) -> Bool {
  last = path.last() else return false
  before = path[..path.size - 1]
  is_after(layout, before)
    or (is_in_branch(layout, before) and last.is_inside and not follows(layout, last))
}

spec fn is_in_any(layout: Layout, branches: [List<Decision>]) -> Bool {
  any path in branches { is_in_branch(layout, path) }
}

// `done_with` has the path of each branch that was found to hold nothing better.
fn finish(puzzle: Puzzle, edit progress: Progress, done_with: ProofOnly<List<List<Decision>>>) {
  // The routes are only called the best if no branch was left out. Tests seldom notice one that is.
  proved require every layout: Layout { is_in_any(layout, done_with) }

  progress.moves_needed = puzzle.count_moves(progress.routes)
}

// Explores up to `branch_count` branches, depth first, and keeps any better routes. If that's all
// of them, the routes are the best, and the progress is finished.
pub fn search(
  puzzle: Puzzle,
  pools: Pools,
  take relaxation: Relaxation,
  branch_count: Int,
  edit progress: Progress,
) {
  // A search that's cut short says nothing new about how many moves are needed.
  claim if finish never called { progress.moves_needed == old progress.moves_needed }

  var path = List<Decision>()
  spec var done_with = List<List<Decision>>()
  for _ in 0..branch_count {
    invariant every layout: Layout {
      is_in_any(layout, done_with) or is_in_branch(layout, path) or is_after(layout, path)
    }

    if progress.is_finished(puzzle) { return }

    var next = explore(puzzle, pools, edit relaxation, edit progress)
    spec done_with = if next is none { done_with + [path] } else { done_with }
    while next is none {
      invariant every layout: Layout {
        is_in_any(layout, done_with)
          or is_after(layout, if next is some(decision) { path + [decision] } else { path })
          or (next is some(decision) and is_in_branch(layout, path + [decision]))
      }

      undone = path.pop() else {
        finish(puzzle, edit progress, proof_only(done_with))
        return
      }

      relaxation.undo(undone)
      if undone.is_inside { next = Decision { ..undone, is_inside: false } }
    }

    if next is some(decision) {
      relaxation.decide(decision)
      path.push(decision)
    }
  }
}
