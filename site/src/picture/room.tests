type Corner = Int where -6 <= it <= 16
type Side = Int where 1 <= it <= 8
type Block = (Corner, Corner, Side, Side)
type Things = List<Block> where 1 <= it.size <= 3
type Panels = List<Block> where it.size <= 4

fn area_of(block: Block) -> Area {
  (left, top, width, height) = block
  Area { left: F64(left), top: F64(top), right: F64(left + width), bottom: F64(top + height) }
}

// The frame is 16 pixels square.
fn is_clear(things: [Area], shift: Shift, panels: [Area]) -> Bool {
  things.all(thing => {
    (left, right) = (thing.left + shift.dx, thing.right + shift.dx)
    (top, bottom) = (thing.top + shift.dy, thing.bottom + shift.dy)
    min(left, top) >= 0.0
      and max(right, bottom) <= 16.0
      and panels.all(
        it => right <= it.left or left >= it.right or bottom <= it.top or top >= it.bottom
      )
  })
}

test "the shift is the shortest of all that would do, and there's none only if none would" (
  blocks: Things,
  panel_blocks: Panels,
) {
  (things, panels) = (blocks.map(area_of), panel_blocks.map(area_of))
  every_shift = List.filled_by(49 * 49, i => Shift { dx: F64(i % 49 - 24), dy: F64(i / 49 - 24) })
  shortest = every_shift.filter(it => is_clear(things, it, panels)).map(it => it.length()).min()

  found = least_shift(things, Area { left: 0.0, top: 0.0, right: 16.0, bottom: 16.0 }, panels)
  expect found.map(shift => shift.length()) == shortest
  if found is some(shift) { expect is_clear(things, shift, panels) }
}
