// Planning again, done a night at a time from the previous plan's rows. It follows the rules as
// README.md words them, and shares only types with the code that it checks.
import random
import ./examples { last_night, nights, small_marina }
import ./marina { Booking, Marina }
import ./model
import ./planner { Answer }
import ./replanning
import ./spells { Spell, to_save }

// The marina has whole bookings, as they were read.
pub data Replan { marina: Marina, previous: List<Spell>, today: Int }

pub fn named(take marina: Marina) -> Marina {
  for position, edit berth in marina.berths { berth.name = "B{position}" }
  for position, edit booking in marina.bookings { booking.reference = "{position}" }
  marina
}

// A previous plan that pays no heed to the rules. It has gaps, moves, boats that share berths, and
// a berth and a booking that are gone.
pub fn careless_replan(seed: u32) -> Replan {
  var rng = random.new(Int(seed) + 1), previous = List<Spell>()
  marina = named(small_marina(seed))
  for position in 0..=marina.bookings.size {
    var start = max((marina.bookings.get(position)?.nights.start else 0) + rng.between(-2, 1), 0)
    while start <= last_night and rng.chance(0.7) {
      end = start + rng.between(1, 5)
      berth = "B{rng.between(0, marina.berths.size)}"
      previous.push(Spell { booking: "{position}", berth, nights: nights(start, end) })
      start = end + Int(rng.chance(0.2))
    }
  }

  rng.shuffle(edit previous)
  Replan { marina, previous, today: rng.between(0, 5) }
}

// A previous plan that the planner made, before some of the bookings came in or were extended.
pub fn usual_replan(seed: u32) -> Replan {
  var rng = random.new(Int(seed) + 1)
  marina = named(small_marina(seed))
  var before = Marina { ..marina, bookings: marina.bookings.filter(_ => rng.chance(0.7)) }
  for edit booking in before.bookings {
    if booking.nights.count() > 1 and rng.chance(0.2) { booking.nights.end -= 1 }
    if booking.nights.count() > 1 and rng.chance(0.2) { booking.nights.start += 1 }
  }

  rng.shuffle(edit before.berths)
  previous = to_save(planner.solve(before, 10_000).plan, [])
  Replan { marina, previous, today: rng.between(0, 3) }
}

pub fn Replan.solve(self, work: Int) -> Answer {
  planner.solve(replanning.from_today(@marina, @previous, @today), work)
}

pub fn Replan.bookings_left(self) -> List<Booking> {
  @marina.bookings.filter(booking => booking.nights.end > @today)
}

pub fn Replan.first_night(self, booking: Booking) -> Int { max(booking.nights.start, @today) }

pub fn Replan.previous_berth(self, booking: Booking, night: Int) -> Text? {
  for spell in @previous {
    if spell.booking == booking.reference and spell.nights.start <= night < spell.nights.end {
      return spell.berth
    }
  }

  none
}

pub fn Replan.is_in_port(self, booking: Booking) -> Bool {
  booking.nights.start <= @today - 1 and @previous_berth(booking, @today - 1) is not none
}

// The first night, from today on, that the booking asks for and the previous plan berths it. For a
// boat in port, only tonight counts.
fn Replan.first_promised(self, booking: Booking) -> Int? {
  for night in @first_night(booking)..booking.nights.end {
    if @previous_berth(booking, night) is not none { return night }
    if @is_in_port(booking) { break }
  }

  none
}

pub fn Replan.is_promised(self, booking: Booking, night: Int) -> Bool {
  first = @first_promised(booking) else return false
  for earlier in first..=night {
    if @previous_berth(booking, earlier) is none { return false }
  }

  first <= night
}

fn Replan.step(self, booking: Booking, night: Int) -> Int {
  if not @is_promised(booking, night) { 3 } else if @is_in_port(booking) { 1 } else { 2 }
}

// What one booking gets, and which of its nights had no room when their turn came.
pub data Share { granted: List<Int> = [], short: List<Int> = [], is_overdue: Bool = false }

// Returns a share for each booking that's left.
pub fn Replan.shares(self) -> List<Share> {
  bookings = @bookings_left()
  var shares = List.filled(bookings.size, Share {})
  var lying = List.filled(last_night + 1, List<Booking>())
  for step in 1..=3 {
    for index, booking in bookings {
      edit share = shares[index]
      is_new = not @is_in_port(booking) and @first_promised(booking) is none
      share.is_overdue = is_new and booking.nights.start < @today
      if share.is_overdue { continue }

      var asked = List<Int>()
      for night in @first_night(booking)..booking.nights.end {
        if @step(booking, night) == step { asked.push(night) }
      }

      share.short += asked.filter(night => {
        model.arrangements(@marina.berths, lying[night] + [booking], night).is_empty()
      })

      // Nights are granted backwards and forwards from the first promised one.
      first = @first_promised(booking) else @first_night(booking)
      for night in asked {
        if share.short.any(short => is_new or first <= short <= night or night <= short <= first) {
          continue
        }

        share.granted.push(night)
        lying[night].push(booking)
      }
    }
  }

  shares
}
