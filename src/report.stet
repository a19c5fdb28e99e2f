// Writes a plan for the harbormaster to read.
import printf
import time
import unicode
import ./marina { Berth, Booking, Dimensions, Marina, Measure, Night, Nights, Stay, berth_during }
import ./plan { Plan, Refusal }
import ./planner { Answer }
import ./spells { Spell }
import ./vacancies { Vacancy }

const weekdays: List<Text> = ["Mon", "Tue", "Wed", "Thu", "Fri", "Sat", "Sun"]

// What's reported besides the plan: the previous plan's rows that have no booking, and the berths
// that are free on a night.
pub data Extras { unbooked: List<Spell>, free_on: Night? }

// A stay, with whose it is and the berth that the boat has moved from, if any.
data Entry { booking: Size, stay: Stay, moved_from: Size? }

fn date(night: Night) -> time.Date { time.Date.from_day_number(night) }

fn day_title(night: Night) -> Text { "{weekdays[date(night).weekday() - 1]} {date(night)}" }

fn booking_title(booking: Booking) -> Text { "{booking.boat} ({booking.reference})" }

fn indented_table(rows: [List<Text>]) -> Text {
  unicode.format_table(rows, []).lines().map(line => "  {line}\n").join("")
}

fn entries_by_date(plan: Plan) -> List<Entry> {
  var entries = List<Entry>()
  for booking, outcome in plan.outcomes {
    var before = plan.marina.bookings[booking].last_berth
    for stay in outcome.stays() {
      entries.push(Entry {
        booking,
        stay,
        moved_from: if before == stay.berth { none } else { before },
      })

      before = stay.berth
    }
  }

  entries.sort_by(entry => entry.stay.nights.start)
  entries
}

fn night_row(plan: Plan, entry: Entry, night: Night) -> List<Text> {
  berth = plan.marina.berths[entry.stay.berth]
  booking = plan.marina.bookings[entry.booking]
  granted = plan.outcomes[entry.booking].nights() else panic("the booking has this stay")
  var notes = List<Text>()
  if night == granted.start and booking.last_berth is none { notes.push("arrives") }
  if night == entry.stay.nights.start and entry.moved_from is some(previous) {
    notes.push("MOVES from {plan.marina.berth_name(previous)}")
  }

  if night + 1 == granted.end { notes.push("last night") }
  if berth.holder is some(holder) { notes.push("lent by {holder.name}") }

  var row: List<Text> = [berth.name, booking_title(booking)]
  if not notes.is_empty() { row.push(notes.join(", ")) }
  row
}

// Nights without visitors are left out.
fn write_nights<E>(plan: Plan, entries: [Entry], add: fn([u8]) fails E) {
  var present = List<Entry>(), next = 0, night: Night = 0
  while next < entries.size or not present.is_empty() {
    if present.is_empty() { night = entries[next].stay.nights.start }
    while entries.get(next) is some(entry) and entry.stay.nights.start == night {
      present.push(entry)
      next += 1
    }

    present.sort_by(entry => entry.stay.berth)
    add("Night of {day_title(night)}\n")
    add(indented_table(present.map(entry => night_row(plan, entry, night))))
    add("\n")
    night += 1
    present.retain(entry => entry.stay.nights.has(night))
  }
}

fn move_row(plan: Plan, entry: Entry) -> List<Text>? {
  previous = plan.marina.berth_name(try entry.moved_from)
  [
    day_title(entry.stay.nights.start),
    booking_title(plan.marina.bookings[entry.booking]),
    "from {previous} to {plan.marina.berths[entry.stay.berth].name}",
  ]
}

// The booking's first night on which its berth, or its lack of one, isn't as in the previous plan.
fn first_change(booking: Booking, stays: [Stay]) -> Night? {
  var edges: List<Night> = [booking.nights.start]
  for stay in booking.previous + stays { edges.extend([stay.nights.start, stay.nights.end]) }

  edges
    .filter(night => {
      booking.nights.has(night)
        and berth_during(booking.previous, night) != berth_during(stays, night)
    })
    .min()
}

fn place_on(night: Night, stays: [Stay], marina: Marina) -> Text {
  marina.berth_name(berth_during(stays, night) else return "not placed")
}

fn change_rows(plan: Plan) -> List<List<Text>> {
  if plan.marina.today is none { return [] }

  var changes = List<(Night, List<Text>)>()
  for index, booking in plan.marina.bookings {
    stays = plan.outcomes[index].stays()
    night = first_change(booking, stays) else continue
    (was, now) =
      (place_on(night, booking.previous, plan.marina), place_on(night, stays, plan.marina))
    changes.push((night, [day_title(night), booking_title(booking), "was {was}, now {now}"]))
  }

  changes.sorted_by(((night, _)) => night).map(((_, row)) => row)
}

fn nights_text(list: [Nights]) -> Text {
  parts = list.map(nights => {
    if nights.count() == 1 {
      "{date(nights.start)}"
    } else {
      "{date(nights.start)} through {date(nights.end - 1)}"
    }
  })

  noun = if list.sum(nights => nights.count()) == 1 { "night" } else { "nights" }
  "the {noun} of {parts.join(", ")}"
}

table Dimension | excess: Str {
  length        | "too long"
  beam          | "too wide"
  draft         | "too deep"
}

fn Dimension.of(self, dimensions: Dimensions) -> Measure {
  match self {
    :length => dimensions.length
    :beam => dimensions.beam
    :draft => dimensions.draft
  }
}

fn measure_text(measure: Measure) -> Text { measure.text().without_trailing_zeros() }

fn size_reasons(boat: Dimensions, berths: [Berth]) -> List<Text> {
  var reasons = List<Text>()
  for dimension in Dimension.all {
    limit =
      berths.map(berth => dimension.of(berth.limits)).max() else return ["There are no berths."]
    if dimension.of(boat) > limit {
      reasons.push(
        "It's {dimension.excess} for every berth: its {dimension.name} is "
          + "{measure_text(dimension.of(boat))}, and the highest limit is {measure_text(limit)}."
      )
    }
  }

  if reasons.is_empty() {
    reasons.push("No one berth is long, wide and deep enough for it.")
  }

  reasons
}

fn reason_lines(booking: Booking, refusal: Refusal, berths: [Berth]) -> Text {
  var reasons = List<Text>()
  match refusal {
    :overdue => reasons.push("It was due before today, and had no berth last night.")
    :too_big => reasons = size_reasons(booking.dimensions, berths)
    :no_room(closed, full) => {
      if not closed.is_empty() {
        reasons.push("It only fits berths whose holders aren't away on {nights_text(closed)}.")
      }

      if not full.is_empty() {
        reasons.push("Earlier bookings need every open berth that it fits on {nights_text(full)}.")
      }
    }
  }

  reasons.map(reason => "    {reason}\n").join("")
}

// The sections on stays that are cut short and bookings that aren't placed.
fn write_refusals<E>(plan: Plan, add: fn([u8]) fails E) {
  var cut_short = "", not_placed = ""
  for index, outcome in plan.outcomes {
    if outcome is :placed(_) { continue }

    booking = plan.marina.bookings[index]
    title = printf.replace_control_chars(booking_title(booking))
    (arrives, departs) = (date(booking.requested_arrival()), date(booking.nights.end))
    if outcome is :refused(refusal) {
      not_placed.add("  {title}, arriving {arrives} and departing {departs}\n")
      not_placed.add(reason_lines(booking, refusal, plan.marina.berths))
    }

    for cut in outcome.cuts() {
      change = match cut.end {
        :arrival => "arrive on {date(cut.day)}, not {arrives}"
        :departure => "leave on {date(cut.day)}, not {departs}"
      }

      cut_short.add("  {title} has to {change}\n")
      cut_short.add(reason_lines(booking, cut.refusal, plan.marina.berths))
    }
  }

  if not cut_short.is_empty() { add("Cut short\n{cut_short}\n") }
  if not not_placed.is_empty() { add("Not placed\n{not_placed}\n") }
}

fn unbooked_row(spell: Spell) -> List<Text> {
  [spell.booking, spell.berth, "from {date(spell.nights.start)} to {date(spell.nights.end)}"]
}

fn vacancy_row(vacancy: Vacancy, berths: [Berth]) -> List<Text> {
  berth = berths[vacancy.berth]
  [
    berth.name,
    Dimension.all.map(dimension => measure_text(dimension.of(berth.limits))).join(" x "),
    if vacancy.leave_by is some(day) { "leave by {date(day)}" } else { "no limit" },
  ]
}

fn free_section(plan: Plan, night: Night) -> Text {
  var rows = vacancies.on_night(plan, night).map(each => vacancy_row(each, plan.marina.berths))
  if rows.is_empty() { rows.push(["None"]) }
  "Free on the night of {day_title(night)}\n{indented_table(rows)}\n"
}

pub fn warning(answer: Answer) -> Text? {
  // There's a warning whenever the plan has more moves than were shown to be needed.
  claim (result is not none) == (answer.plan.move_count() > answer.moves_needed)

  if answer.is_proved_best() { return none }
  "the search was cut short, so a plan with fewer moves may exist. "
    + "The fewest possible is from {answer.moves_needed.with_commas()} "
    + "to {answer.plan.move_count().with_commas()}. "
    + "A higher --effort searches for longer."
}

fn summary(answer: Answer) -> Text {
  outcomes = answer.plan.outcomes
  placed = outcomes.count(outcome => outcome is not :refused(_))
  moves = answer.plan.move_count()
  verdict = match warning(answer) {
    some(text) => "WARNING: {text}\n"
    none if moves > 0 => "No plan for the placed bookings has fewer moves.\n"
    none => ""
  }

  "Placed {placed.with_commas()} of {outcomes.size.with_noun("booking", "bookings")}, "
    + "with {moves.with_noun("move", "moves")}.\n{verdict}"
}

// The summary comes last, since the end of a long plan is what stays on the screen.
pub fn write<E>(answer: Answer, extras: Extras, add: fn([u8]) fails E) {
  plan = answer.plan
  entries = entries_by_date(plan)
  write_nights(plan, entries, add)

  moves = entries.filter_map(entry => move_row(plan, entry))
  if not moves.is_empty() { add("Moves\n{indented_table(moves)}\n") }

  changes = change_rows(plan)
  if not changes.is_empty() { add("Changes\n{indented_table(changes)}\n") }

  write_refusals(plan, add)
  unbooked = extras.unbooked.map(spell => unbooked_row(spell))
  if not unbooked.is_empty() {
    add("Not in the bookings file\n{indented_table(unbooked)}\n")
  }

  if extras.free_on is some(night) { add(free_section(plan, night)) }
  add(summary(answer))
}
