import ./camera { centered }
import ./point { middle_of }

type Nearby = Int where 44 <= it <= 52
type Scale = Int where 2 <= it <= 40

test "at any zoom, a click on a landmark's ground means that landmark, whatever is near it" (
  places: List<(Nearby, Nearby)>,
  scale: Scale,
) {
  camera = Camera { ..centered, scale: F64(scale) }
  landmarks = places.map(((x, y)) => Spot { x, y })
  for landmark in landmarks {
    for (east, south) in [(0.0, 0.0), (0.4, 0.4), (-0.4, 0.4), (0.4, -0.4), (-0.4, -0.4)] {
      pixel = camera.to_frame(middle_of(landmark).moved(east, south))
      expect spot_meant_by(camera, pixel, landmarks.map(spot => Mark { spot })) == landmark
    }
  }
}

test "a click means a landmark that's less than 12 pixels away, and otherwise the ground" {
  landmark = Mark { spot: Spot { x: 50, y: 48 } }
  middle = centered.pixel_of(landmark.spot)
  expect spot_meant_by(centered, middle.moved(11.0, 0.0), [landmark]) == landmark.spot
  expect spot_meant_by(centered, middle.moved(13.0, 0.0), [landmark]) == Spot { x: 51, y: 48 }
}

// At 10 pixels to a mile, the find is 15 pixels west of the middle of the lander's picture.
test "of the lander's picture and a find that crowds it, a click means the nearer" {
  (lander, find) = (Spot { x: 50, y: 48 }, Spot { x: 46, y: 48 })
  marks = [Mark { spot: find }, Mark { spot: lander }, lander_picture(lander)]
  expect spot_meant_by(centered, centered.pixel_of(find).moved(7.0, -1.0), marks) == find
  expect spot_meant_by(centered, centered.pixel_of(find).moved(8.0, -1.0), marks) == lander
}

// The foot is 12.9 pixels from the find, and 13 from the middle of the picture.
test "a find that's out of reach doesn't take a click on the lander's foot" {
  (lander, find) = (Spot { x: 50, y: 48 }, Spot { x: 46, y: 49 })
  camera = Camera { ..centered, scale: 11.75 }
  foot = camera.pixel_of(lander).moved(-36.0, 5.0)
  marks = [Mark { spot: find }, lander_picture(lander)]
  expect spot_meant_by(camera, foot, marks) == lander
}
