// The heavy work, which the page runs as Wasm.
import ./picture/chart
import ./picture/ground { Ground }
import ./rules/almanac { Almanac }
import ./rules/moon { Moon, MoonNumber }
import ./rules/relief { Relief }

export fn make_moon(number: MoonNumber) -> Moon { Moon(number) }

export fn make_ground(take relief: Relief, almanac: Almanac) -> Ground { Ground(relief, almanac) }

export fn ground_pixels(surface: Ground, hour: F64) -> List<u8> { surface.pixels(hour) }

export fn chart_pixels(relief: Relief, almanac: Almanac) -> List<u8> { chart.pixels(relief, almanac) }
