import random
import ./examples { ample_work, last_night, nights }
import ./marina { Booking, berth_during }
import ./model
import ./plan { Plan }
import ./replan_model { Replan, careless_replan, usual_replan }
import ./spells { to_save }

fn berth_on(plan: Plan, index: Size, night: Int) -> Text? {
  plan.marina.berth_name(try berth_during(plan.outcomes[index].stays(), night))
}

fn is_changed(replan: Replan, plan: Plan, index: Size) -> Bool {
  booking = replan.bookings_left()[index]
  for night in replan.first_night(booking)..booking.nights.end {
    berth = berth_on(plan, index, night) else continue
    if replan.is_promised(booking, night) and replan.previous_berth(booking, night) != berth {
      return true
    }
  }

  false
}

fn last_berth(replan: Replan, booking: Booking) -> Text? {
  if replan.is_in_port(booking) { replan.previous_berth(booking, replan.today - 1) } else { none }
}

// The booking's fewest moves if it has its promised berths and nobody else stirs, or none if it
// can't have them.
fn moves_if_given_back(replan: Replan, plan: Plan, index: Size) -> Int? {
  booking = replan.bookings_left()[index]
  var reached: List<(Text?, Int)> = [(last_berth(replan, booking), 0)]
  for night in replan.first_night(booking)..booking.nights.end {
    if berth_on(plan, index, night) is none { continue }

    var next = List<(Text?, Int)>()
    for berth in plan.marina.berths {
      is_taken = any other in 0..plan.outcomes.size {
        other != index and berth_on(plan, other, night) == berth.name
      }

      is_wrong =
        replan.is_promised(booking, night) and replan.previous_berth(booking, night) != berth.name
      if is_taken or is_wrong or not model.can_take(berth, booking, night) { continue }

      totals = reached.map(((last, moves)) => moves + Int(last is not none and last != berth.name))
      next.push((berth.name, try totals.min()))
    }

    reached = next
  }

  reached.map(((_, moves)) => moves).min()
}

test "no booking is changed that could have its berths back without more moves" {
  set_time_limit(120s)
  var changed_count = 0
  for seed in 0..1_000 {
    replan = if seed % 2 == 0 { careless_replan(u32(seed)) } else { usual_replan(u32(seed)) }
    for work in [0, 10_000, 1_000_000] {
      plan = replan.solve(work).plan
      for index, booking in replan.bookings_left() {
        if not is_changed(replan, plan, index) { continue }

        stays = plan.outcomes[index].stays()
        first_berth = plan.marina.berths[stays[0].berth].name
        moves =
          stays.size - 1 + Int(last_berth(replan, booking) is some(last) and last != first_berth)
        if moves_if_given_back(replan, plan, index) is some(fewest) {
          expect fewest > moves
          changed_count += 1
        }
      }
    }
  }

  // These are the bookings that were only changed to save moves.
  expect changed_count >= 20
}

test "a plan that's still safe is kept, unless one with fewer moves is found" (seed: u32) {
  replan = careless_replan(seed)
  first = replan.solve(each(0, ample_work)).plan
  saved = to_save(first, replan.previous)
  again = Replan { ..replan, previous: saved }.solve(each(0, 10_000, ample_work)).plan
  expect again.move_count() <= first.move_count()
  if again.move_count() == first.move_count() {
    expect again.outcomes.map(outcome => copy outcome.stays())
      == first.outcomes.map(outcome => copy outcome.stays())
  }
}

// This goes by the two plans alone, so it doesn't depend on which nights count as promised.
test "whoever asks for more nights, at either end, nobody loses one that they had" (seed: u32) {
  var rng = random.new(seed), replan = usual_replan(seed)
  for edit booking in replan.marina.bookings {
    booking.nights.start -= rng.below(3)
    booking.nights.end += rng.below(3)
  }

  rng.shuffle(edit replan.marina.bookings)
  plan = replan.solve(0).plan
  for index, booking in replan.bookings_left() {
    for night in replan.today..=last_night {
      if replan.previous_berth(booking, night) is not none {
        expect berth_on(plan, index, night) is not none
      }
    }
  }
}

// Tries every arrangement for the nights that the plan grants. Returns the fewest moves, and the
// fewest changed bookings with that many.
fn best_score(replan: Replan, plan: Plan) -> (Int, Int) {
  var placed = List<Booking>(), granted = List<Booking>(), last_berths = List<Text?>()
  for index, booking in replan.bookings_left() {
    stays = plan.outcomes[index].stays()
    leaves = stays.last()?.nights.end else continue
    placed.push(booking)
    granted.push(Booking { ..booking, nights: nights(stays[0].nights.start, leaves) })
    last_berths.push(last_berth(replan, booking))
  }

  // The best score that leads to last night's berths, by which boats there have been changed.
  var reached = Map<(List<Text?>, List<Bool>), (Int, Int)>()
  reached[(last_berths, granted.map(_ => false))] = (0, 0)
  for night in replan.today..=last_night {
    var next = Map<(List<Text?>, List<Bool>), (Int, Int)>()
    promised = placed.map(booking => if replan.is_promised(booking, night) {
      replan.previous_berth(booking, night)
    } else {
      none
    })

    for arrangement in model.arrangements(plan.marina.berths, granted, night) {
      tonight = arrangement.map(berth => berth.map(at => copy plan.marina.berths[at].name))
      for (before, were_changed), score in reached {
        var moves = score.0, changes = score.1, are_changed = granted.map(_ => false)
        for boat, berth in tonight {
          if berth is none { continue }
          are_changed[boat] =
            were_changed[boat] or (promised[boat] is not none and promised[boat] != berth)
          moves += Int(before[boat] is not none and before[boat] != berth)
          changes += Int(are_changed[boat] and not were_changed[boat])
        }

        edit best = next.get_or_insert((tonight, are_changed), (moves, changes))
        if (moves, changes) < best { best = (moves, changes) }
      }
    }

    reached = next
  }

  reached.values().min() else panic("there's room")
}

// The search needn't always find the fewest changes, so these marinas are fixed and not drawn.
test "in small marinas, it changes no more bookings than the model needs to" {
  set_time_limit(120s)
  for seed in 0..3_000 {
    replan = if seed % 2 == 0 { careless_replan(u32(seed)) } else { usual_replan(u32(seed)) }
    plan = replan.solve(ample_work).plan
    changes = List.filled_by(plan.outcomes.size, index => Int(is_changed(replan, plan, index)))
    expect (plan.move_count(), changes.sum()) == best_score(replan, plan)
  }
}
