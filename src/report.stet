// Writes a plan for the harbormaster to read.
import printf
import time
import unicode
import ./marina { Berth, Booking, Dimensions, Measure, Night, Nights, Stay }
import ./plan { Plan, Refusal }
import ./planner { Answer }

const weekdays: List<Text> = ["Mon", "Tue", "Wed", "Thu", "Fri", "Sat", "Sun"]

// A stay, with whose it is and the berth that the boat has moved from, if any.
data Entry { booking: Size, stay: Stay, moved_from: Size? }

fn date(night: Night) -> time.Date { time.Date.from_day_number(night) }

fn day_title(night: Night) -> Text { "{weekdays[date(night).weekday() - 1]} {date(night)}" }

fn booking_title(booking: Booking) -> Text { "{booking.boat} ({booking.reference})" }

fn indented_table(rows: [List<Text>]) -> Text {
  unicode.format_table(rows, []).lines().map(line => "  {line}\n").join("")
}

fn entries_by_date(plan: Plan) -> List<Entry> {
  var entries = List<Entry>()
  for booking, outcome in plan.outcomes {
    :placed(stays) = outcome else continue
    for index, stay in stays {
      moved_from: Size? = if index > 0 { stays[index - 1].berth } else { none }
      entries.push(Entry { booking, stay, moved_from })
    }
  }

  entries.sort_by(entry => entry.stay.nights.start)
  entries
}

fn night_row(plan: Plan, entry: Entry, night: Night) -> List<Text> {
  berth = plan.marina.berths[entry.stay.berth]
  booking = plan.marina.bookings[entry.booking]
  var notes = List<Text>()
  if night == booking.nights.start { notes.push("arrives") }
  if night == entry.stay.nights.start and entry.moved_from is some(previous) {
    notes.push("MOVES from {plan.marina.berths[previous].name}")
  }

  if night + 1 == booking.nights.end { notes.push("last night") }
  if berth.holder is some(holder) { notes.push("lent by {holder.name}") }

  var row: List<Text> = [berth.name, booking_title(booking)]
  if not notes.is_empty() { row.push(notes.join(", ")) }
  row
}

// Nights without visitors are left out.
fn write_nights<E>(plan: Plan, entries: [Entry], add: fn([u8]) fails E) {
  var present = List<Entry>(), next = 0, night: Night = 0
  while next < entries.size or not present.is_empty() {
    if present.is_empty() { night = entries[next].stay.nights.start }
    while entries.get(next) is some(entry) and entry.stay.nights.start == night {
      present.push(entry)
      next += 1
    }

    present.sort_by(entry => entry.stay.berth)
    add("Night of {day_title(night)}\n")
    add(indented_table(present.map(entry => night_row(plan, entry, night))))
    add("\n")
    night += 1
    present.retain(entry => entry.stay.nights.has(night))
  }
}

fn move_row(plan: Plan, entry: Entry) -> List<Text>? {
  previous = plan.marina.berths[try entry.moved_from]
  [
    day_title(entry.stay.nights.start),
    booking_title(plan.marina.bookings[entry.booking]),
    "from {previous.name} to {plan.marina.berths[entry.stay.berth].name}",
  ]
}

fn nights_text(list: [Nights]) -> Text {
  parts = list.map(nights => {
    if nights.count() == 1 {
      "{date(nights.start)}"
    } else {
      "{date(nights.start)} through {date(nights.end - 1)}"
    }
  })

  noun = if list.sum(nights => nights.count()) == 1 { "night" } else { "nights" }
  "the {noun} of {parts.join(", ")}"
}

table Dimension | excess: Str {
  length        | "too long"
  beam          | "too wide"
  draft         | "too deep"
}

fn Dimension.of(self, dimensions: Dimensions) -> Measure {
  match self {
    :length => dimensions.length
    :beam => dimensions.beam
    :draft => dimensions.draft
  }
}

fn measure_text(measure: Measure) -> Text { measure.text().without_trailing_zeros() }

fn size_reasons(boat: Dimensions, berths: [Berth]) -> List<Text> {
  var reasons = List<Text>()
  for dimension in Dimension.all {
    limit =
      berths.map(berth => dimension.of(berth.limits)).max() else return ["There are no berths."]
    if dimension.of(boat) > limit {
      reasons.push(
        "It's {dimension.excess} for every berth: its {dimension.name} is "
          + "{measure_text(dimension.of(boat))}, and the highest limit is {measure_text(limit)}."
      )
    }
  }

  if reasons.is_empty() {
    reasons.push("No one berth is long, wide and deep enough for it.")
  }

  reasons
}

fn refusal_text(booking: Booking, refusal: Refusal, berths: [Berth]) -> Text {
  var reasons = List<Text>()
  match refusal {
    :overdue => reasons.push("It was due before today, and had no berth last night.")
    :too_big => reasons = size_reasons(booking.dimensions, berths)
    :no_room(closed, full) => {
      if not closed.is_empty() {
        reasons.push("It only fits berths whose holders aren't away on {nights_text(closed)}.")
      }

      if not full.is_empty() {
        reasons.push("Earlier bookings need every open berth that it fits on {nights_text(full)}.")
      }
    }
  }

  title = printf.replace_control_chars(booking_title(booking))
  "  {title}, arriving {date(booking.nights.start)} and departing {date(booking.nights.end)}\n"
    + reasons.map(reason => "    {reason}\n").join("")
}

pub fn warning(answer: Answer) -> Text? {
  // There's a warning whenever the plan has more moves than were shown to be needed.
  claim (result is not none) == (answer.plan.move_count() > answer.moves_needed)

  if answer.is_proved_best() { return none }
  "the search was cut short, so a plan with fewer moves may exist. "
    + "The fewest possible is from {answer.moves_needed.with_commas()} "
    + "to {answer.plan.move_count().with_commas()}. "
    + "A higher --effort searches for longer."
}

fn summary(answer: Answer) -> Text {
  outcomes = answer.plan.outcomes
  placed = outcomes.count(outcome => outcome is :placed(_))
  moves = answer.plan.move_count()
  verdict = match warning(answer) {
    some(text) => "WARNING: {text}\n"
    none if moves > 0 => "No plan for the placed bookings has fewer moves.\n"
    none => ""
  }

  "Placed {placed.with_commas()} of {outcomes.size.with_noun("booking", "bookings")}, "
    + "with {moves.with_noun("move", "moves")}.\n{verdict}"
}

// The summary comes last, since the end of a long plan is what stays on the screen.
pub fn write<E>(answer: Answer, add: fn([u8]) fails E) {
  plan = answer.plan
  entries = entries_by_date(plan)
  write_nights(plan, entries, add)

  moves = entries.filter_map(entry => move_row(plan, entry))
  if not moves.is_empty() { add("Moves\n{indented_table(moves)}\n") }

  var refusals = ""
  for index, outcome in plan.outcomes {
    :refused(refusal) = outcome else continue
    refusals.add(refusal_text(plan.marina.bookings[index], refusal, plan.marina.berths))
  }

  if not refusals.is_empty() { add("Not placed\n{refusals}\n") }
  add(summary(answer))
}
