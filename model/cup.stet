// Decides whether a ball drops into the cup.

import ./motion { Motion, gravity }
import ./numbers { Flat, Vector }

// The rules of golf fix this, in meters.
const cup_radius = 0.054

// Returns whether a ball that's on the ground, or just landing, drops within its next `reach`
// meters.
//
// It drops if it falls by its own radius before it gets to the far rim. For a putt at the middle of
// the cup, that gives the known limit of 1.63 m/s. A ball that doesn't drop isn't deflected.
pub fn drops(cup: Flat, ball_radius: F64, motion: Motion, normal: Vector, reach: F64) -> Bool {
  if ball_radius >= cup_radius { return false }
  to_cup = cup - motion.position.xy()
  heading = motion.velocity.xy().normalize() else return to_cup.length() < cup_radius

  miss = heading.cross(to_cup)
  if miss.abs() >= cup_radius { return false }
  half_chord = (cup_radius * cup_radius - miss * miss).sqrt()
  (near_rim, far_rim) = (to_cup.dot(heading) - half_chord, to_cup.dot(heading) + half_chord)
  if near_rim > reach or far_rim <= 0.0 { return false }

  seconds = (far_rim - max(near_rim, 0.0)) / motion.velocity.xy().length()
  sinking = max(-motion.velocity.dot(normal), 0.0)
  seconds * (sinking + gravity * seconds / 2.0) >= ball_radius
}
