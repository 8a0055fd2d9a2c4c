import json
import test_tabs { BrowserTab, becomes_true, css, wait }
import ../paints { visor_orange }
import ../picture/camera { Camera }
import ../picture/point { middle_of }
import ../player {
  begin, begin_on_phone, pixel_color, point_away, resume, settle, suit, summary, text_of, walk,
}
import ../rules/expedition { Entry }
import ../rules/spot { Move, Spot, map_miles }
import ../saves { finished_moon_1, journal_of, save_of, steps, straight }

with test_tabs

table Place    | x: Int | y: Int {
  lander       | 47     | 45
  ember_crest  | 64     | 62
  sundial_hill | 81     | 76
  stillwater   | 55     | 43
  lost_glove   | 73     | 51
  the_icebox   | 84     | 85
}

fn spot_of(place: Place) -> Spot { Spot { x: place.x, y: place.y } }

// It zooms all the way out and looks at the lander, which brings each of these places into sight.
fn click_spot(tab: BrowserTab, spot: Spot, landing: Spot) {
  for _ in 0..3 { tab.press("-") }
  tab.click("Refuges")
  tab.click("Show The Lander")
  frame = tab.bounding_box(css("#map"))
  var camera = Camera {
    focus: middle_of(landing),
    scale: frame.height / F64(map_miles),
    width: frame.width,
    height: frame.height,
  }

  camera.look_at(middle_of(landing))
  tab.point_at(css("#map"), camera.pixel_of(spot).x, camera.pixel_of(spot).y)
  tab.pointer_down()
  tab.pointer_up()
  point_away(tab)
}

fn click(tab: BrowserTab, places: [Place]) {
  for place in places { click_spot(tab, spot_of(place), spot_of(:lander)) }
}

fn choose_wait(tab: BrowserTab, hours: Int) {
  tab.type("Opening wait", "{hours}")
  tab.focus(css("#map"))
}

fn add_wait(tab: BrowserTab, hours: Int) {
  for _ in 0..hours { tab.click("Wait 1 h") }
}

// Presses Walk, and returns the refuge that the question names.
fn ask_to_walk(tab: BrowserTab) -> Text {
  tab.click("Walk")
  named_refuge(tab)
}

fn named_refuge(tab: BrowserTab) -> Text {
  question = text_of(tab, "dialog p")
  rest = question.strip_prefix("The rover would need more than a day to take her to ") else question
  rest.replace(", and any finds in her bag would go back where they lay.", "")
}

// Returns what the page then says.
fn run_out_and_ride(tab: BrowserTab) -> Text {
  tab.click("Walk anyway")
  expect becomes_true(1m, () => tab.is_visible("Call the rover"))
  tab.click("Call the rover")
  tab.texts(css(".toast"))[0].replace(" ×", "")
}

fn log_page(tab: BrowserTab, title: Str, selector: Str) -> Text {
  tab.click(title)
  text_of(tab, selector)
}

fn crossings(tab: BrowserTab) -> Text { log_page(tab, "Crossings", "li > span, li > small") }

fn wake_at_ember_crest() -> BrowserTab {
  tab = begin()
  click(tab, [:stillwater, :lander])
  walk(tab)
  click(tab, [:ember_crest])
  choose_wait(tab, 21)
  walk(tab)
  expect text_of(tab, ".clock") == "Day 1, hour 54"

  click(tab, [:lost_glove])
  add_wait(tab, 1)
  expect ask_to_walk(tab) == "Ember Crest"
  expect run_out_and_ride(tab) == "She wakes at Ember Crest, with a full suit."
  tab
}

test "the rover takes her to her last refuge, and a reload leaves her there" {
  set_time_limit(120s)
  tab = wake_at_ember_crest()
  for _ in 0..2 {
    expect suit(tab).starts_with("Day 4, hour 0 | Charge 24 / 24") and tab.is_disabled("Undo")
    expect log_page(tab, "Finds", ".safe .place") == "Stillwater"
    expect text_of(tab, ".find:nth-child(3) > :is(.place, small)") == "Lost Glove | 11 steps away"
    tab.reload()
  }
}

test "the ride logs no crossing, and her next one begins where she wakes" {
  set_time_limit(120s)
  tab = wake_at_ember_crest()
  click(tab, [:sundial_hill])
  expect summary(tab) == "After 17 hours she'll be in sunlight, with 20 charge."
  walk(tab)
  expect crossings(tab) == "The Lander → Ember Crest | 17 h | Ember Crest → Sundial Hill | 17 h"
}

test "waking at a refuge counts as standing on it" {
  set_time_limit(120s)
  tab = wake_at_ember_crest()
  click(tab, [:lost_glove])
  add_wait(tab, 3)
  expect summary(tab) == "Her suit would be empty after 14 hours."
  expect ask_to_walk(tab) == "Ember Crest"
  expect run_out_and_ride(tab) == "She wakes at Ember Crest, with a full suit."
  expect text_of(tab, ".clock") == "Day 6, hour 0"
}

test "passing over a refuge counts, if she gets that far" {
  set_time_limit(120s)
  tab = begin()
  click(tab, [:ember_crest, :sundial_hill, :the_icebox])
  add_wait(tab, 1)
  expect summary(tab) == "Her suit would be empty after 15 hours."
  expect ask_to_walk(tab) == "the lander"
  tab.click("Keep planning")

  choose_wait(tab, 37)
  expect summary(tab) == "Her suit would be empty after 81 hours."
  expect ask_to_walk(tab) == "Sundial Hill"
  expect run_out_and_ride(tab) == "She wakes at Sundial Hill, with a full suit."
  expect text_of(tab, ".clock") == "Day 4, hour 0"
  expect log_page(tab, "Finds", ".find:not(.hidden)") == ""
  expect text_of(tab, ".find:nth-child(8) > :is(.place, small)") == "The Icebox | 9 steps away"
}

test "the lander is her last refuge again once she has been back to it" {
  set_time_limit(120s)
  tab = begin()
  click(tab, [:ember_crest])
  choose_wait(tab, 37)
  add_wait(tab, 6)
  click(tab, [:lander, :stillwater])
  add_wait(tab, 2)
  expect summary(tab) == "Her suit would be empty after 87 hours."
  expect ask_to_walk(tab) == "the lander"
  expect run_out_and_ride(tab) == "She wakes at the lander, with a full suit."
  expect text_of(tab, ".clock") == "Day 4, hour 0"
  expect log_page(tab, "Finds", ".find:first-child > small") == "8 steps away"
}

test "a refuge that she reaches with an empty suit isn't her last" {
  set_time_limit(120s)
  tab = resume(save_of([], moon: 7))
  click_spot(tab, Spot { x: 35, y: 65 }, Spot { x: 56, y: 56 })
  choose_wait(tab, 28)
  expect summary(tab) == "Her suit would be empty after 49 hours."
  expect tab.value("Hours ahead") == "49"
  expect ask_to_walk(tab) == "the lander"
  expect run_out_and_ride(tab) == "She wakes at the lander, with a full suit."
  expect text_of(tab, ".clock") == "Day 3, hour 0"
  expect log_page(tab, "Refuges", ".refuge .place") == "The Lander" and crossings(tab) == ""
}

test "a yes only sets her walking the plan that the question was about" {
  set_time_limit(120s)
  tab = begin()
  click(tab, [:ember_crest, :sundial_hill, :the_icebox])
  add_wait(tab, 1)
  strip = tab.bounding_box("Opening wait")
  tab.point_at("Opening wait", 8.0, 16.0)
  tab.pointer_down()
  tab.press("g")
  tab.press("]")
  expect named_refuge(tab) == "the lander" and text_of(tab, ".leaving") == "She leaves now."

  // Keys don't reach the plan, but the slider is still held.
  box = tab.bounding_box(css("dialog"))
  tab.point_at(css("dialog"), strip.x + strip.width * 37.5 / 60.0 - box.x, strip.y + 16.0 - box.y)
  tab.pointer_up()
  tab.click("Walk anyway")
  wait(3s)
  expect text_of(tab, ".clock, .leaving") == "Day 1, hour 0 | She leaves in 37 hours."
  expect ask_to_walk(tab) == "Sundial Hill"
}

// Her visor is 20 pixels above her feet.
fn is_in_the_middle(tab: BrowserTab) -> Bool {
  settle()
  pixel_color(tab, 0.0, -20.0) == visor_orange
}

test "the map shows her where she wakes, even if it was panned or scrolled away" {
  set_time_limit(120s)
  to_ember_crest = List.filled(37, Move.wait) + List.filled(17, Move.southeast)
  moves = each(List.filled(12, Move.east), to_ember_crest + List.filled(12, Move.northeast))
  is_phone = each(true, false)
  tab = if is_phone { begin_on_phone() } else { begin() }
  tab.store(:local, "expedition", save_of(steps(moves)))
  settle()
  tab.click("Show Moth's End")
  if is_phone { tab.scroll_by(css("html"), 0.0, 400.0) }
  expect not is_in_the_middle(tab) and (tab.bounding_box(css("#map")).y < 0.0) == is_phone

  tab.click("Call the rover")
  expect is_in_the_middle(tab) and tab.bounding_box(css("#map")).y == 0.0
}

// She finishes on Sundial Hill with 15 charge, and eight steps to the north empty her suit.
test "a saved rescue ends where it did when it was played, and the ending counts either kind" {
  set_time_limit(120s)
  (entry, place) = each((Entry.rescue, Place.lander), (Entry.rescue_to_refuge, Place.sundial_hill))
  tab = resume(save_of(journal_of(finished_moon_1) + straight(:north, 8) + [entry]))
  expect text_of(tab, ".clock, .tally div:nth-child(4) dd") == "Day 10, hour 0 | 1"
  tab.click("Keep roaming")
  tab.click("Wait 1 h")
  expect (tab.stored(:local, "plan") else "").contains(json.encode(spot_of(place)))
}
