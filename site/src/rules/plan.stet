// The moves that she hasn't walked yet, leg by leg, and the changes that Undo can take back.
import ./spot { Move }

pub type Leg = List<Move> where it.size > 0

// All that the player can do to a plan. Clear replaces it with no moves, and a hint with its route,
// which gets a new leg wherever its move changes. reshaping.stet works out the legs for the rest.
pub type Change = add(List<Move>) | replace(List<Move>) | reshape(List<Leg>) | undo

pub fn moves_in(legs: [Leg]) -> List<Move> {
  claim result == joined(legs)

  legs.flat_map(leg => leg)
}

// The same, for claims about lists of any length.
pub spec fn joined(legs: [Leg]) -> [Move] { legs.flat_map(leg => leg) }

// What Undo has to know about a change.
type Done = added_leg | replaced(List<Leg>)

// Once `history` is empty, Undo goes on by taking legs off.
pub type Plan { pub readonly legs: List<Leg>, history: List<Done> = [] }

pub fn Plan.new(take legs: List<Leg> = []) -> Plan { Plan { legs } }

pub fn Plan.moves(self) -> List<Move> { moves_in(@legs) }

pub fn Plan.size(self) -> Int { @moves().size }

pub fn Plan.is_empty(self) -> Bool { @legs.is_empty() }

pub fn Plan.has_a_step(self) -> Bool { @moves().any(move => move != :wait) }

pub fn Plan.can_undo(self) -> Bool { not @is_empty() or not @history.is_empty() }

// Undo can only shorten such a plan, since it remembers no other.
pub spec fn Plan.has_no_past(self) -> Bool { @history.is_empty() }

// Returns false if that's no change.
pub fn Plan.apply(edit self, change: Change) -> ignorable Bool {
  claim result == match change {
    :add(moves) => not moves.is_empty()
    :replace(moves) => moves != old @moves()
    :reshape(legs) => joined(legs) != old @moves()
    :undo => old @can_undo()
  }

  claim if not result { identical(self, old self) }
  claim match change {
    :add(moves) => @moves() == old @moves() + moves
    :replace(moves) => @moves() == moves
    :reshape(legs) => @moves() == joined(legs) and if result { @legs == legs }
    :undo => if result and old @has_no_past() { @legs == (old @legs)[..old @legs.size - 1] }
  }

  // Undo leaves the plan just as it was, so the next Undo takes back the change before, and so on.
  claim if change == :undo { self == old @undone() } else if result { @undone() == old self }

  match change {
    :add(moves) => {
      @legs.push(Leg.of(copy moves) else return false)
      @history.push(:added_leg)
    }
    :replace(moves) => return @replace_legs(runs_of(moves))
    :reshape(legs) => return @replace_legs(legs)
    :undo => {
      if not @can_undo() { return false }
      self = @undone()
    }
  }

  true
}

fn Plan.replace_legs(edit self, take legs: List<Leg>) -> Bool {
  if moves_in(legs) == @moves() { return false }
  @history.push(:replaced(replace(edit @legs, legs)))
  true
}

fn runs_of(moves: [Move]) -> List<Leg> {
  claim joined(result) == moves

  var legs = List<Leg>(), start = 0
  for i, move in moves {
    invariant 0 <= start <= i and joined(legs) == moves[..start]

    if moves.get(i + 1) == move { continue }
    legs.push(moves[start..i + 1])
    start = i + 1
  }

  legs
}

fn Plan.undone(take self) -> Plan {
  var plan = self
  if plan.history.pop() is some(:replaced(legs)) { plan.legs = legs } else { _ = plan.legs.pop() }
  plan
}

// Takes off the first move, for her to walk. The earlier plans began where she no longer is.
pub fn Plan.take_first(edit self) -> Move {
  require not @is_empty()
  claim result == old @moves()[0] and @moves() == old @moves()[1..]
  claim @has_no_past()

  @history = []
  first = @legs.remove(0)
  if first.size > 1 { @legs.insert(0, first[1..]) }
  first[0]
}
