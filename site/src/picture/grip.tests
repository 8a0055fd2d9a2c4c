import ../rules/helpers { at }

const frame = Camera { focus: Point { x: 5.0, y: 5.0 }, scale: 10.0, width: 200.0, height: 200.0 }

fn hour_taken(moves: [Move], pixel: Point, hour_shown: Int) -> Int? {
  Grip.at(frame, pixel, at(0, 0), moves, hour_shown)?.hour
}

test "the nearest step is taken, then the nearest to the hour shown, then the later" {
  there_and_back: List<Move> = [:east, :east, :east, :west, :west]
  pixel = frame.pixel_of(at(1, 0)).moved(4.0, 3.0)
  expect [0, 2, 3, 4, 60].map(shown => hour_taken(there_and_back, pixel, shown) else 0)
    == [1, 1, 5, 5, 5]
  expect hour_taken(there_and_back, pixel.moved(2.0, 0.0), 1) == 2
  expect hour_taken(there_and_back, frame.pixel_of(at(1, 0)).moved(0.0, 13.0), 1) is none
}

test "a wait belongs to its corner, and one that opens the plan can't be taken" {
  moves: List<Move> = [:wait, :east, :east, :wait, :wait, :wait, :east, :west]
  expect hour_taken(moves, frame.pixel_of(at(2, 0)), 6) == 3
  expect hour_taken(moves, frame.pixel_of(at(0, 0)).moved(-3.0, 0.0), 1) is none
  expect hour_taken([:wait], frame.pixel_of(at(0, 0)), 1) is none
}

test "a step stays where it was if it's off the map or back where it began, even by a landmark" {
  (pressed, landmark) = (frame.pixel_of(at(1, 0)).moved(0.0, 9.0), at(2, 0))
  grip = Grip.at(frame, pressed, at(0, 0), [:east], 0) else panic("it's in reach")
  for pixel in [pressed.moved(3.0, 0.0), frame.pixel_of(at(1, 0)), Point { x: 200.0, y: 90.0 }] {
    expect grip.target(frame, pixel, landmark) == at(1, 0)
  }

  expect grip.target(frame, Point { x: 9.0, y: 9.0 }, none) == at(1, 0)
  expect grip.target(frame, frame.pixel_of(landmark), landmark) == landmark
}
