import ./explorer { Explorer }
import ./search { Reach }
import ./trips { tested_route }

test "a moon's finds are all different, and she can get to each refuge and back" {
  set_time_limit(120s)
  moon = Moon(each(1, 2, 9999))
  expect Set.of(moon.finds.map(find => find.place)).size == 8
  expect Set.of(moon.finds.map(find => find.curio)).size == 8
  expect moon.finds.count(find => find.curio.is_ice) == 4

  reach = Reach(moon.almanac, Explorer { spot: moon.lander(), hour: 0 })
  for refuge in moon.refuges {
    expect tested_route(moon.almanac, reach, refuge.spot, [moon.lander()]) is not none
  }
}
