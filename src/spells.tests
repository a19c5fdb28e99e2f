import ./examples { last_night, nights }
import ./marina { berth_during }
import ./replan_model { careless_replan }

fn spell(booking: Text, berth: Text, start: Int, end: Int) -> Spell {
  Spell { booking, berth, nights: nights(start, end) }
}

test "only spells that follow on for one booking in one berth are joined" {
  apart = [
    spell("1", "A", 0, 1),
    spell("2", "A", 1, 2),
    spell("1", "B", 1, 2),
    spell("1", "B", 3, 4),
  ]
  expect joined(apart) == apart
  expect joined([
    spell("1", "A", 0, 1),
    spell("2", "B", 0, 5),
    spell("1", "A", 1, 2),
    spell("1", "A", 2, 4),
  ]) == [spell("1", "A", 0, 4), spell("2", "B", 0, 5)]
}

fn berths_on(spells: [Spell], booking: Str, night: Int) -> List<Text> {
  spells.filter(each => each.booking == booking and each.nights.has(night)).map(each => each.berth)
}

test "saves the previous plan before today, and the new one from then on" (seed: u32) {
  replan = careless_replan(seed)
  plan = replan.solve(0).plan
  saved = to_save(plan, replan.previous)
  expect saved.map(each => each.nights.start).is_sorted()
  for one in saved {
    expect not berths_on(saved, one.booking, one.nights.end).has(one.berth)
  }

  for number in 0..=replan.marina.bookings.size {
    reference = "{number}"
    index = plan.marina.bookings.find_where(booking => booking.reference == reference)
    for night in 0..=2 * last_night {
      var expected = List<Text>()
      if night < replan.today {
        expected = berths_on(replan.previous, reference, night)
      } else if index is some(at)
          and berth_during(plan.outcomes[at].stays(), night) is some(berth) {
        expected.push("B{berth}")
      }

      expect berths_on(saved, reference, night) == expected
    }
  }
}
