import json
import ./helpers { small_moon }

test "an old hint is read and saved as it always was" {
  journal = json.decode<List<Entry>>(`["hint",{"step":"east"},"hint"]`)
  expect count_in(journal) == 2 and json.encode(journal) == `["hint",{"step":"east"},"hint"]`
}

test "a journal that has gained only old hints is told from one that differs in any other way" {
  earlier: List<Entry> = [:old_hint, :step(:east)]
  expect are_all_that_was_added(earlier, earlier)
  expect are_all_that_was_added(earlier, earlier + [:old_hint, :old_hint])
  expect not are_all_that_was_added(earlier, earlier + [:old_hint, :step(:wait)])
  expect not are_all_that_was_added(earlier, [:old_hint, :step(:west), :old_hint])
  expect not are_all_that_was_added(earlier, earlier[..1])
}

// Eight steps to the east empty her suit.
test "another tab's old hints are taken in, unless her save would then be refused" {
  (steps, taken_in) = each((7, 2), (8, 0))
  var so_far = Expedition.replay(small_moon(), List.filled(steps, Entry.step(:east)))
    else panic("it could happen")
  take_in(edit so_far, 2)
  expect count_in(so_far.journal) == taken_in
  expect Expedition.replay(small_moon(), so_far.journal) == so_far
}
