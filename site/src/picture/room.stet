// Finds room for things in the frame, between the panels that float over it.

// Its edges are in pixels.
pub data Area { left: F64, top: F64, right: F64, bottom: F64 }

pub data Shift { dx: F64, dy: F64 }

pub fn Shift.length(self) -> F64 { @dx.hypot(@dy) }

// The shortest move of all these things together that leaves each in the frame and off the panels.
pub fn least_shift(things: [Area], frame: Area, panels: [Area]) -> Shift? {
  // These areas hold shifts: those that keep everything in the frame, and those that end on a
  // panel.
  allowed = Area {
    left: frame.left - (try things.map(thing => thing.left).min()),
    top: frame.top - (try things.map(thing => thing.top).min()),
    right: frame.right - (try things.map(thing => thing.right).max()),
    bottom: frame.bottom - (try things.map(thing => thing.bottom).max()),
  }

  if allowed.left > allowed.right or allowed.top > allowed.bottom { return none }
  barred = things
    .flat_map(thing => panels.map(panel => shifts_onto(panel, thing)))
    .filter(area => area.overlaps(allowed))
  (downward, upward) = (barred.sorted_by(area => area.top), barred.sorted_by(area => -area.bottom))

  // The best shift goes no further across than it must, so it's straight or it touches a panel.
  (least_dx, least_dy) =
    (0.0.clamp(allowed.left, allowed.right), 0.0.clamp(allowed.top, allowed.bottom))
  var shifts = List<Shift>()
  for dx in barred.flat_map(area => [area.left, area.right]) + [least_dx] {
    if dx < allowed.left or dx > allowed.right { continue }
    var down = Shift { dx, dy: least_dy }, up = down
    for area in downward {
      if area.holds(down) { down.dy = area.bottom }
    }

    for area in upward {
      if area.holds(up) { up.dy = area.top }
    }

    if down.dy <= allowed.bottom { shifts.push(down) }
    if up.dy >= allowed.top { shifts.push(up) }
  }

  shifts.min_by(shift => shift.length())
}

fn shifts_onto(panel: Area, thing: Area) -> Area {
  Area {
    left: panel.left - thing.right,
    top: panel.top - thing.bottom,
    right: panel.right - thing.left,
    bottom: panel.bottom - thing.top,
  }
}

pub fn Area.overlaps(self, other: Area) -> Bool {
  @left < other.right and other.left < @right and @top < other.bottom and other.top < @bottom
}

fn Area.holds(self, shift: Shift) -> Bool {
  @left < shift.dx < @right and @top < shift.dy < @bottom
}
