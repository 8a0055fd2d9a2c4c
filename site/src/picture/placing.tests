import ./camera { centered }

type Roomy = Int where 200 <= it <= 3000

test "on the whole map, any name is all in the frame, and clear of its own mark" (
  spot: Spot,
  width: Roomy,
  height: Roomy,
) {
  var camera = Camera { ..centered, width: F64(width), height: F64(height) }
  camera.show_whole_map()
  name = pixel_of_name(camera, spot, 120.0, 18.0)
  expect 60.0 <= name.x <= camera.width - 60.0 and 9.0 <= name.y <= camera.height - 9.0
  expect (name.y - camera.pixel_of(spot).y).abs() > 23.0
}
