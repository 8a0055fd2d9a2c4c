// What the browser keeps of the game, and how this tab follows what the others save.
//
// A save is read as the page opens, when another tab writes one, and by `catch_up`. It's only
// written by the deeds in game.stet, each of which calls `catch_up` first.
import json { Json }
import storage
import widgets/toasts
import ../rules/expedition { Entry, SavedPlan }
import ../rules/moon { MoonNumber }
import ../rules/old_hints
import ./game
import ./hints { Hints }

// `name` is the expedition's, which its hints are saved under.
pub data Saved { moon: MoonNumber = 1, journal: List<Entry> = [], name: Text? = none }
Saved is Json

fn Saved.has_moved_on_from(self, earlier: Saved) -> Bool {
  @moon != earlier.moon
    or @name != earlier.name
    or not old_hints.are_all_that_was_added(earlier.journal, @journal)
}

const steps_key = "expedition"
live steps_slot = storage.slot(steps_key, Saved {}, on.outside_change: hear_other_tab())

// The plan has a key of its own, so that planning doesn't disturb another tab or race its steps.
live plan_slot = storage.slot<SavedPlan?>("plan", none)

// What the storage held when this tab last looked. While it's full, she gets ahead of that.
pub var last_stored = @steps_slot.value

// A tab keeps its own plan from then on, whatever the others save.
pub var plan_at_opening = @plan_slot.value

pub var given_hints = Hints(@last_stored.name)

live other_tabs_hints =
  storage.watch(hints.key_prefix, on.outside_change: @given_hints.read_again())

pub live is_first_visit = @steps_slot.found is none and @plan_slot.value is none

// Following other tabs

// Whether another tab had moved her, so that this one's expedition has been replaced.
pub type CatchUp = in_step | moved_on

// A frozen tab isn't told of other tabs' saves. If this one has missed any, it goes on from the
// latest, and says so.
pub fn catch_up() -> CatchUp {
  @given_hints.read_again()

  // Reading may run `hear_other_tab`, which changes `last_stored`.
  before = copy @last_stored
  latest = read_steps() else return :in_step
  follow(latest)
  if not latest.has_moved_on_from(before) { return :in_step }
  toasts.show("Her expedition has moved on in another tab, so this one has caught up.")
  :moved_on
}

// A slot that couldn't save keeps its own value, and no longer reads what other tabs have saved.
fn read_steps() -> Saved? {
  if @steps_slot.has_failed {
    return json.try_decode<Saved>(try Storage.get(:local, steps_key))
  }

  @steps_slot.read_again()
  @steps_slot.found
}

// If the save has only been erased, there's nothing to follow, and her next step saves it again.
fn hear_other_tab() { follow(@steps_slot.found else return) }

fn follow(take latest: Saved) {
  before = replace(edit @last_stored, latest)
  if latest.has_moved_on_from(before) {
    game.restore(latest.moon, latest.journal)
    if latest.name != @given_hints.expedition_name { @given_hints = Hints(latest.name) }
    start_afresh_if_lost()
  } else {
    game.take_in_old_hints(latest.journal.size - before.journal.size)
  }
}

// Saves that can't be resumed

task check_first_save { start_afresh_if_lost() }

// The game has already put a new expedition in the lost one's place. This gives that a name of its
// own, so that the lost one's hints don't count, and tells the player.
fn start_afresh_if_lost() {
  was_refused = game.expedition.journal != @last_stored.journal
  if not was_refused and not @steps_slot.is_unreadable { return }
  if was_refused { keep_refused_copy() }
  @given_hints = Hints.after_lost_save(@last_stored.name)
  notice = "Her saved expedition couldn't be resumed, so she has started afresh."
  toasts.show(notice, kind: :warning, duration: 0s)
}

// Her next step will replace the save, so this keeps it for a mended page to read. The slot does
// that itself, as "expedition.unread", if it can't even read the text.
fn keep_refused_copy() {
  _ = Storage.set(:local, "expedition.refused", json.encode(@last_stored))
}

// Writing

// Whether a full or erased storage lacks some of her steps.
pub fn is_behind() -> Bool {
  has_begun = game.moon.number != 1 or not game.expedition.journal.is_empty()
  @steps_slot.has_failed or (@steps_slot.found is none and has_begun)
}

pub fn save_everything() {
  save_steps()
  save_hints_and_plan()
}

fn save_steps() {
  steps = Saved {
    moon: game.moon.number,
    journal: game.expedition.journal,
    name: @given_hints.expedition_name,
  }

  @steps_slot.set(steps)
  if not @steps_slot.has_failed { @last_stored = steps }
}

pub fn save_hints_and_plan() {
  @given_hints.save()

  // Without the steps that lead to it, this plan would only displace one that can be resumed.
  if not is_behind() { @plan_slot.set(game.expedition.plan_to_save(game.moon)) }
}

// The last expedition's hints stay in the storage for as long as its steps do.
pub fn save_as_new_expedition() {
  @given_hints = Hints.after_landing()
  save_everything()
  if not @steps_slot.has_failed { @given_hints.erase_other_expeditions() }
}

// This writes nothing. The hint is saved along with the plan that it gave.
pub fn count_hint() {
  claim @given_hints.count() == (old @given_hints).count() + 1

  @given_hints.add()
}
