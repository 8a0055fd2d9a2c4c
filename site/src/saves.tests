// Saves for the page tests. They're all made here, apart from those that are meant to be damaged.
import json
import ./rules/expedition { Entry }
import ./rules/moon { MoonNumber }
import ./rules/spot { Move }
import ./state/saving { Saved }

pub fn save_of(journal: [Entry], moon: MoonNumber = 1, name: Text? = none) -> Text {
  json.encode(Saved { moon, journal, name })
}

pub fn steps(moves: [Move]) -> List<Entry> { moves.map(move => Entry.step(move)) }

pub fn straight(move: Move, hours: Int) -> List<Entry> { List.filled(hours, Entry.step(move)) }

pub fn waits(hours: Int) -> List<Entry> { straight(:wait, hours) }

// Whole expeditions, just as the page saved them in January 2027. Players have saves like these, so
// if one stops replaying, mend the code and leave the save as it is. The first follows each hint in
// the log's order. So does the second, which also has a rescue.
pub const finished_moon_1: Str = embed "saves/moon_1.json"
pub const finished_moon_9999: Str = embed "saves/moon_9999.json"

pub fn journal_of(save: Str) -> List<Entry> {
  json.try_decode<Saved>(save)?.journal else panic("it isn't a damaged one")
}

// Moon 1's save, but for its last step, which goes northwest to the last refuge.
pub fn one_step_from_the_end() -> Text {
  journal = journal_of(finished_moon_1)
  save_of(journal[..journal.size - 1])
}
