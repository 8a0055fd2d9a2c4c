// The moon that's being explored.
import ../engine

pub var moon = engine.make_moon(1)
