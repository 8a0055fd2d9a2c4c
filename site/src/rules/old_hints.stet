// Older versions of the page put each hint in the journal. This one never does, but their saves
// still count them, and one of those pages may still be open in another tab.
import ./expedition { Entry, Expedition }

pub fn count_in(journal: [Entry]) -> Int { journal.count(entry => entry == :old_hint) }

// They don't move her, so a plan that was made at `earlier` still stands at `later`.
pub fn are_all_that_was_added(earlier: [Entry], later: [Entry]) -> Bool {
  later.starts_with(earlier) and later[earlier.size..].all(entry => entry == :old_hint)
}

// Copies another tab's into her journal, so that her next save keeps them.
pub fn take_in(edit so_far: Expedition, count: Int) {
  if so_far.explorer.is_stranded() { return }
  for _ in 0..count { so_far.record_old_hint() }
}
