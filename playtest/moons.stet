// Makes moons, and plays each one to its end by hints.
//
// Each argument is the first moon of a batch. It prints a line for each moon that has a fault, and
// a fingerprint of each batch, which has to match the one in fingerprints.txt.
import codec
import parallel
import sha256 { Sha256 }
import ../site/src/engine
import ../site/src/rules/expedition { Expedition }
import ../site/src/rules/explorer { Explorer }
import ../site/src/rules/moon { Moon, MoonNumber }
import ../site/src/rules/search { Reach, quickest }
import ../site/src/rules/trips { tested_route }

const batch_size = 50

data Report { number: MoonNumber, fingerprint: [u8; 32], faults: List<Text> }

fn main() {
  for argument in Env.args() {
    examine_batch(argument.to_int() else panic("each argument is a moon's number"))
  }
}

fn examine_batch(first: Int) {
  numbers = List.filled_by(batch_size, i => first + i).filter_map(number => MoonNumber.of(number))
  var hash = Sha256()
  for report in parallel.map(numbers, number => examine(number)) {
    hash.add(report.fingerprint)
    for fault in report.faults { Console.print("moon {report.number}: {fault}") }
  }

  Console.print("{first} to {first + numbers.size - 1}: {codec.hex(hash.digest()[..8])}")
}

fn examine(number: MoonNumber) -> Report {
  moon = engine.make_moon(number)
  faults = [
    fault_in_finds(moon),
    fault_in_refuges(moon),
    fault_in_waking(moon),
    fault_in_safety(moon),
    fault_in_play(moon),
  ]
  Report { number, fingerprint: fingerprint(moon), faults: faults.filter_map(fault => fault) }
}

// It covers what a save or a friend relies on: the light, and each place and find. A find's route
// is left out, since no player sees it.
fn fingerprint(moon: Moon) -> [u8; 32] {
  var facts = List<u8>()
  for day in moon.almanac.days { facts.put_le64(day) }
  for refuge in moon.refuges { facts.extend("{refuge.name} {refuge.spot.index()};") }
  for shadow in moon.shadows { facts.extend("{shadow.name} {shadow.middle.index()};") }
  for find in moon.finds {
    facts.extend("{find.curio.name} {find.place} {find.spot.index()};")
  }

  sha256.sha256(facts)
}

fn fault_in_finds(moon: Moon) -> Text? {
  if Set.of(moon.finds.map(find => find.curio)).size != 8 { return "two finds are the same" }
  if Set.of(moon.finds.map(find => find.place)).size != 8 { return "two finds share a shadow" }
  none
}

fn fault_in_refuges(moon: Moon) -> Text? {
  reach = Reach(moon.almanac, Explorer { spot: moon.lander(), hour: 0 })
  cut_off = try moon.refuges.first_where(refuge => {
    tested_route(moon.almanac, reach, refuge.spot, [moon.lander()]) is none
  })

  "there's no route to {cut_off.name} and back"
}

// The rover may leave her at any refuge, so she has to be able to stay there, and to walk to the
// lander, where every find's tested route begins.
fn fault_in_waking(moon: Moon) -> Text? {
  cut_off = try moon.refuges.first_where(refuge => {
    waking = Explorer { spot: refuge.spot, hour: 0 }
    reach = Reach(moon.almanac, waking, homes: [moon.lander()])
    not waking.can_wait_a_day(moon.almanac)
      or tested_route(moon.almanac, reach, moon.lander(), [moon.lander()]) is none
  })

  "she'd be cut off if she woke at {cut_off.name}"
}

// The page warns by a table, and hints by a search. They're compared at each find, where it's
// close.
fn fault_in_safety(moon: Moon) -> Text? {
  homes = moon.refuge_spots()
  safety = engine.make_safety(moon.almanac, homes)
  for i, find in moon.finds {
    explorer = Explorer { spot: find.spot, hour: moon.number + 7 * i, charge: 6 + 2 * i }
    if safety.is_in_reach_of(explorer) != (quickest(moon.almanac, explorer, homes) is not none) {
      return "the warning and the search disagree at {find.place}"
    }
  }

  none
}

fn fault_in_play(moon: Moon) -> Text? {
  homes = moon.refuge_spots()
  var expedition = Expedition(moon)
  for find in moon.finds {
    if expedition.progress(find) == :safe { continue }
    route = engine.find_route(moon.almanac, expedition.explorer, find.spot, homes)
      else return "there's no hint for {find.place}"
    expedition.change_plan(:replace(route))
    while not expedition.plan.is_empty() { expedition.advance(moon) }
  }

  if not expedition.is_complete(moon) { return "the hints leave a find behind" }
  if Expedition.replay(moon, expedition.journal) != expedition { return "its save replays wrongly" }
  none
}
