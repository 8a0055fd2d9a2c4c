// How the player is looking at the map.
import extra/gestures { Motion }
import ../picture/camera { Camera, middle_of }
import ./game

pub var camera = Camera { focus: middle_of(game.moon.lander()) }

pub fn follow(motion: Motion) { @camera.follow(motion) }

pub fn resize(width: F64, height: F64) { @camera.resize(width, height) }

pub fn zoom(scale: F64) {
  follow(Motion { x: @camera.width / 2.0, y: @camera.height / 2.0, scale })
}
