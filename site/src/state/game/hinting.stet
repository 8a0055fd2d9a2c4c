// A hint replaces the plan with a whole trip, and is counted if that changes the moves.
part of game

pub live hint_count = saving.given_hints.count() + old_hints.count_in(@expedition.journal)

type HintOutcome = counted | already_planned | no_route

fn plan_and_count_hint(find: Find) -> HintOutcome {
  claim leaves_her_alone(old @expedition, @expedition) and starts_no_walk(old @activity, @activity)
  claim (result == :counted) == (@expedition.plan.moves() != old @expedition.plan.moves())
  claim saving.given_hints.count()
    == (old saving.given_hints).count() + if result == :counted { 1 } else { 0 }
  claim @expedition.journal == old @expedition.journal

  moves = search_for_trip(@moon, @expedition, find) else return :no_route
  if not apply(:replace(moves)) { return :already_planned }
  saving.count_hint()
  :counted
}

// A route that fetches a find, unless she has it already, and ends at a refuge.
fn search_for_trip(site: Moon, so_far: Expedition, find: Find) -> List<Move>? {
  claim if result is some(moves) {
    has_it = so_far.carried.has(find.curio) or so_far.safe.has(find.curio)
    by_way_of = if has_it { so_far.explorer.spot } else { find.spot }
    gets_there_and_back(
      site.almanac,
      so_far.explorer,
      moves,
      by_way_of,
      site.refuges.map(refuge => refuge.spot),
    )
  }

  target = if so_far.progress(find) == :hidden { find.spot } else { so_far.explorer.spot }
  engine.find_route(site.almanac, so_far.explorer, target, site.refuge_spots())
}
