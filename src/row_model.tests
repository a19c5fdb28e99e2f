// The fewest moves, for marinas that are too large for model.tests. It tries every way to put the
// boats in rows of identical berths, night by night, and counts each change of row.
//
// A real plan has at least the moves that its changes of row need. So no plan beats this number,
// and a checked plan that reaches it is the best, without relying on anything in pools.stet.
import ./examples { small_marina }
import ./marina { Berth, Booking }
import ./model { can_take }

data Row { berth: Berth, size: Int }

// For each way to put the boats that are present in rows, the fewest moves that lead to it.
type Reached = Map<List<u8>, Int>

fn rows_of(berths: [Berth]) -> List<Row> {
  var rows = List<Row>()
  for berth in berths {
    if edit rows.first_where(row => row.berth == berth) is some(row) {
      row.size += 1
    } else {
      rows.push(Row { berth, size: 1 })
    }
  }

  rows
}

fn keep_fewest(edit reached: Reached, lying: List<u8>, moves: Int) {
  edit fewest = reached.get_or_insert(lying, moves)
  fewest = min(fewest, moves)
}

fn without_boat(reached: Reached, boat: Size) -> Reached {
  var next = Reached()
  for lying, moves in reached {
    keep_fewest(edit next, lying[..boat] + lying[boat + 1..], moves)
  }

  next
}

// Tries the boat in each of `choices` for tonight. The boats before it have their rows for tonight
// already, and those after it still have last night's. One that's past the end has just arrived.
fn with_boat_placed(reached: Reached, boat: Size, choices: [u8], rows: [Row]) -> Reached {
  var next = Reached()
  for lying, moves in reached {
    for row in choices {
      if lying[..boat].count(other => other == row) == rows[row].size { continue }

      var tonight = copy lying
      if boat == lying.size { tonight.push(row) } else { tonight[boat] = row }
      keep_fewest(edit next, tonight, moves + Int(boat < lying.size and lying[boat] != row))
    }
  }

  next
}

// There has to be room for the bookings, and none may arrive before night 0.
pub fn fewest_moves(berths: [Berth], bookings: [Booking]) -> Int {
  rows = rows_of(berths)
  var present = List<Booking>(), reached = Reached()
  reached[[]] = 0
  for night in 0..(bookings.map(booking => booking.nights.end).max() else 0) {
    while present.find_where(booking => booking.nights.end == night) is some(boat) {
      reached = without_boat(reached, boat)
      present.remove(boat)
    }

    present += bookings.filter(booking => booking.nights.start == night)
    for boat, booking in present {
      var choices = List<u8>()
      for number, row in rows {
        if can_take(row.berth, booking, night) { choices.push(u8(number)) }
      }

      reached = with_boat_placed(reached, boat, choices, rows)
    }
  }

  reached.values().min() else panic("there's room")
}

test "agrees with the model that tries each berth, when some berths are identical" (seed: u32) {
  marina = small_marina(seed)
  berths = List.filled_by(marina.berths.size, position => marina.berths[position % 2])
  var accepted = List<Booking>()
  for booking in marina.bookings {
    if model.has_room(berths, accepted + [booking]) { accepted.push(booking) }
  }

  expect fewest_moves(berths, accepted) == model.fewest_moves(berths, accepted)
}
