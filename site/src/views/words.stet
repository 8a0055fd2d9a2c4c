// Puts the game's facts into sentences.
import ../rules/almanac { Almanac, Light }
import ../rules/crossing { Crossing }
import ../rules/explorer { Explorer, charge_from }
import ../rules/sun { hours_per_day }

pub fn time_of(hour: Int) -> Text {
  "Day {hour / hours_per_day + 1}, hour {hour % hours_per_day}"
}

pub fn hours(count: Int) -> Text { count.with_noun("hour", "hours") }

pub table light_name(light: Light) -> Str {
  :sunlight       => "sunlight"
  :shadow         => "shadow"
  :lasting_shadow => "lasting shadow"
}

pub fn charge_rate(light: Light) -> Text {
  change = charge_from(light)
  if change > 0 { "+{change}" } else { "−{-change}" }
}

pub fn plan_summary(almanac: Almanac, now: Explorer, end: Explorer) -> Text {
  span = hours(end.hour - now.hour)
  if now.is_stranded() { return "Her suit is empty." }
  if end == now { return "Click or tap the map to plan a walk." }
  if end.is_stranded() { return "Her suit would be empty after {span}." }
  "After {span} she'll be in {light_name(end.light(almanac))}, with {end.charge} charge."
}

pub fn good_waits(marks: [Bool]) -> Text {
  var runs = List<Text>(), first = 0
  for wait, is_good in marks {
    if not is_good {
      first = wait + 1
    } else if marks.get(wait + 1) != true {
      runs.push(if first == wait { "{wait}" } else { "{first} to {wait}" })
    }
  }

  last = runs.pop() else return "There are no good waits."
  if runs.is_empty() { return "Good waits: {last}." }
  "Good waits: {runs.join(", ")}{if runs.size > 1 { "," } else { "" }} and {last}."
}

pub fn opening_hours(crossing: Crossing) -> Text {
  if crossing.is_open_at.all(is_open => is_open) { return "Leave at any hour." }
  if not crossing.is_ever_open() { return "It never leaves her enough charge to stay." }
  windows = crossing.windows().map(((first, last)) => {
    if first == last { "at hour {first}" } else { "from hour {first} to {last}" }
  })

  "Leave {windows.join(", or ")}."
}

expect time_of(59) == "Day 1, hour 59" and time_of(60) == "Day 2, hour 0"
