// The moves that she hasn't walked yet, leg by leg.
import ./spot { Move }

pub type Leg = List<Move> where it.size > 0

// All that the player can do to a plan. Clear replaces it with no moves, and a hint with its route.
pub type Change = add(List<Move>) | replace(List<Move>) | undo

pub type Plan { pub readonly legs: List<Leg> }

pub fn Plan.new(take legs: List<Leg> = []) -> Plan { Plan { legs } }

pub fn Plan.moves(self) -> List<Move> { @legs.flat_map(leg => leg) }

pub fn Plan.size(self) -> Int { @moves().size }

pub fn Plan.is_empty(self) -> Bool { @legs.is_empty() }

pub fn Plan.can_undo(self) -> Bool { not @is_empty() }

// Returns false if that's no change.
pub fn Plan.apply(edit self, change: Change) -> ignorable Bool {
  match change {
    :add(moves) => @legs.push(Leg.of(copy moves) else return false)
    :replace(moves) => {
      if moves == @moves() { return false }
      @legs = if moves.is_empty() { [] } else { [moves] }
    }
    :undo => _ = @legs.pop() else return false
  }

  true
}

// Takes off the first move, for her to walk.
pub fn Plan.take_first(edit self) -> Move {
  require not @is_empty()
  claim result == old @moves()[0] and @moves() == old @moves()[1..]

  first = @legs.remove(0)
  if first.size > 1 { @legs.insert(0, first[1..]) }
  first[0]
}
