// The things that can turn up in the dark.

pub table Curio | is_ice: Bool | title: Str {
  frost         | true         | "Frost flowers"
  slab          | true         | "Comet ice"
  layers        | true         | "Banded ice"
  needles       | true         | "Ice needles"
  snow          | true         | "Dry snow"
  lens          | true         | "A clear lens"
  beads         | false        | "Green glass beads"
  iron          | false        | "An iron meteorite"
  probe         | false        | "A lost probe"
  granite       | false        | "A granite pebble"
  ball          | false        | "A golf ball"
  track         | false        | "A boulder's track"
  cairn         | false        | "Seven stacked stones"
  dust          | false        | "Hovering dust"
}

// What she writes in her log.
pub table note(curio: Curio) -> Str {
  :frost   => "Grown a molecule at a time. My lamp is the warmest thing they've met."
  :slab    => "Black on top and blue where I chipped it. It came a long way to stop here."
  :layers  => "One band for each comet. I counted forty before the suit complained."
  :needles => "Fine as fur, and all leaning the same way. There has never been a wind."
  :snow    => "Carbon dioxide, ankle deep. I felt it squeak through my boots."
  :lens    => "Pure water, the size of a plate. I could see stars through it."
  :beads   => "Spray from a fire fountain, three billion years cold."
  :iron    => "Thumbprinted all over, and far heavier than it looks."
  :probe   => "No flag that I know. Its panel is still turned to where the sun should be."
  :granite => "There's no granite on this moon. Something knocked it here from home."
  :ball    => "That would be the longest drive on record."
  :track   => "It rolls down the wall, across the floor, and stops. There's no boulder."
  :cairn   => "Largest at the bottom. Mine are the only footprints."
  :dust    => "A knee-high veil, held up by static. It closed again behind me."
}
