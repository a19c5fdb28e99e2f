import ./examples {
  booking, dimensions, held_berth, in_port, nights, placed, promised, promised_only, stay,
  visitor_berth,
}

fn sample_marina() -> Marina {
  Marina {
    berths: [
      visitor_berth(dimensions(10)),
      held_berth(dimensions(10), [nights(1, 3)]),
      visitor_berth(dimensions(9)),
      visitor_berth(dimensions(10, beam: 2.9)),
      visitor_berth(dimensions(10, draft: 1.9)),
    ],
    bookings: [booking(dimensions(10), 0, 4), booking(dimensions(10), 1, 3)],
  }
}

fn moves_if_accepted(outcomes: [Outcome]) -> Int? {
  Plan.checked(sample_marina(), outcomes).map(plan => plan.move_count())
}

// With only the first booking.
fn accepts_alone(stays: [(Int, Int, Int)]) -> Bool {
  var marina = sample_marina()
  marina.bookings.truncate(1)
  Plan.checked(marina, [placed(stays)]) is not none
}

test "accepts good plans, and counts their moves" {
  expect moves_if_accepted([placed([(0, 0, 4)]), placed([(1, 1, 3)])]) == 0
  expect moves_if_accepted([placed([(0, 0, 1), (1, 1, 3), (0, 3, 4)]), placed([(0, 1, 3)])]) == 2
  expect accepts_alone([(0, 0, 4)])
}

test "rejects a berth that's too short, too narrow, too shallow or not there" {
  expect not accepts_alone([(each(2, 3, 4, 5), 0, 4)])
}

test "rejects a holder's berth before they leave, and on the night of their return" {
  expect not accepts_alone([(1, 0, 3), (0, 3, 4)])
  expect not accepts_alone([(0, 0, 1), (1, 1, 4)])
}

test "rejects two boats in one berth" {
  expect moves_if_accepted([placed([(0, 0, 4)]), placed([(1, 1, 2), (0, 2, 3)])]) is none
}

test "rejects a night with no berth or two, and a booking with no answer" {
  expect not accepts_alone([])
  expect not accepts_alone([(0, 0, 3)])
  expect not accepts_alone([(0, 0, 5)])
  expect not accepts_alone([(0, 0, 1), (0, 2, 4)])
  expect not accepts_alone([(0, 0, 4), (1, 1, 2)])
  expect moves_if_accepted([placed([(0, 0, 4)])]) is none
}

test "rejects two stays running in one berth, which would be counted as a move" {
  expect not accepts_alone([(0, 0, 2), (0, 2, 4)])
  expect not accepts_alone([(0, 0, 1), (1, 1, 2), (1, 2, 3), (0, 3, 4)])
}

test "rejects a plan that refuses a booking for a false reason" {
  expect moves_if_accepted([placed([(0, 0, 4)]), :refused(:too_big)]) is none
  expect moves_if_accepted([:refused(:too_big), :refused(:too_big)]) is none
  expect moves_if_accepted([placed([(0, 0, 4)]), :refused(:no_room([], [nights(1, 3)]))]) is none
}

// With only the holder's berth, which is lent for nights 1 and 2, and one for visitors if asked.
fn checked_alone(wanted: Booking, outcome: Outcome, berth_count: Size = 1) -> Plan? {
  berths = [held_berth(dimensions(10), [nights(1, 3)]), visitor_berth(dimensions(10))]
  Plan.checked(Marina { berths: berths[..berth_count], bookings: [wanted] }, [outcome])
}

fn cut_short_on(night: Int, named: Int) -> Outcome {
  :cut_short([stay(0, 1, night)], none, :no_room([nights(named, named + 1)], []))
}

test "only a booking that isn't new may be cut short, and only at its first night without room" {
  wanted = booking(dimensions(10), 1, 5)
  expect checked_alone(wanted, cut_short_on(3, 3)) is none

  known = each(promised(wanted, 1), in_port(wanted, 0))
  expect checked_alone(known, cut_short_on(3, 3)) is not none
  expect checked_alone(known, cut_short_on(2, each(2, 3))) is none
  expect checked_alone(known, cut_short_on(3, 4)) is none
  expect checked_alone(known, :refused(:no_room([nights(3, 5)], []))) is none
  expect checked_alone(known, :placed([stay(0, 1, 3)])) is none
}

fn arriving_on(night: Int, named: Int?) -> Outcome {
  before = named.map(short => Refusal.no_room([nights(short, short + 1)], []))
  :cut_short([stay(0, night, 3)], before, none)
}

test "a boat may only arrive late for a promise, and with a true reason for the night before" {
  wanted = booking(dimensions(10), -1, 3)
  early = promised_only(wanted, 2, 3)
  expect checked_alone(early, arriving_on(1, 0)) is not none
  expect checked_alone(early, arriving_on(1, none)) is none
  expect checked_alone(early, arriving_on(1, -1)) is none
  expect checked_alone(early, arriving_on(2, each(0, 1))) is none
  expect checked_alone(early, :refused(:no_room([nights(-1, 1)], []))) is none

  other = each(wanted, promised(wanted, 4), in_port(wanted, 0), in_port(early, 0))
  expect checked_alone(other, arriving_on(1, 0)) is none
}

test "a new booking that was due before today has to be refused, and no other may be for that" {
  wanted = booking(dimensions(10), 1, 3)
  late = Booking { ..wanted, due_since: 0 }
  expect checked_alone(late, :refused(:overdue)) is not none
  expect checked_alone(late, :placed([stay(0, 1, 3)])) is none
  expect checked_alone(each(wanted, promised(late, 1), in_port(late, 0)), :refused(:overdue))
    is none
}

test "another berth than last night's is a move, even if that one is gone" {
  last_berth = each(0, 1, 7)
  wanted = in_port(booking(dimensions(10), 1, 5), last_berth)
  plan = checked_alone(wanted, placed([(0, 1, 3), (1, 3, 5)]), berth_count: 2)
  expect plan?.move_count() == if last_berth == 0 { 1 } else { 2 }
}
