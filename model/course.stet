// Everything about a shot's surroundings: the ground, the air, the wind and the cup.

import ./ball { Air }
import ./ground { Ground, Survey }
import ./numbers { Flat, Vector, bracket, is_positive, is_rising, rises }
import ./problem { Problem }

// The wind at some height above the ground. `velocity` is the way that it blows, in m/s.
pub data WindLayer { height: F64, velocity: Vector }

pub data Conditions {
  ground: Survey,
  air: Air,
  // From the lowest up. The wind changes evenly between two layers, and doesn't change beyond the
  // lowest or the highest. With no layers, it's calm.
  wind: List<WindLayer>,
  // The middle of a regulation cup, if there is one.
  cup: Flat?,
}

spec fn Conditions.is_valid(self) -> Bool {
  is_positive(@air.density)
    and is_positive(@air.viscosity)
    and rises(@wind.map(layer => layer.height))
    and (every layer in @wind { layer.velocity.is_finite() })
    and @ground.is_valid()
    and if @cup is some(place) { Ground.new(@ground) returns ground and ground.has(place) }
}

// Conditions that have been checked. It has its own copy of them, and no shot changes it.
pub type Course {
  pub readonly ground: Ground,
  pub readonly air: Air,
  pub readonly cup: Flat?,
  wind_heights: List<F64>,
  wind_velocities: List<Vector>,
}
  claim @wind_heights.size == @wind_velocities.size

export fn Course.new(conditions: Conditions) -> Course fails Problem {
  claim succeeds == conditions.is_valid()

  // **The lab's own conditions.** The ground, the air, the wind and the cup are those it gave.
  claim if succeeds {
    result.ground.holds(conditions.ground)
      and identical(result.air, conditions.air)
      and identical(result.cup, conditions.cup)
      and identical(result.wind_heights, conditions.wind.map(layer => layer.height))
      and identical(result.wind_velocities, conditions.wind.map(layer => layer.velocity))
  }

  Conditions { air, wind, cup, .. } = conditions
  if not is_positive(air.density) or not is_positive(air.viscosity) { fail :bad_air }

  wind_heights = wind.map(layer => layer.height)
  wind_velocities = wind.map(layer => layer.velocity)
  if not is_rising(wind_heights) { fail :bad_wind }
  if not wind_velocities.all(velocity => velocity.is_finite()) { fail :bad_wind }

  ground = Ground.new(conditions.ground)
  if cup is some(place) and not ground.has(place) { fail :cup_off_map }
  Course { ground, air, cup, wind_heights, wind_velocities }
}

// Returns how far a position is above the ground that's directly below it.
pub fn Course.clearance(self, position: Vector) -> F64 {
  position.z - @ground.surface_at(position.xy()).height
}

pub fn Course.wind_at(self, position: Vector) -> Vector {
  if @wind_heights.is_empty() { return Vector.zero() }
  layers = bracket(@wind_heights, @clearance(position))
  @wind_velocities[layers.below].mix(@wind_velocities[layers.above], layers.fraction)
}

// The heights above the ground from `low` up to, but not including, `high`.
pub data Band { low: F64, high: F64 }

// In m/s. It's about what gravity does to a ball in the longest step.
const max_wind_change = 0.5

// Returns the band around a height in which the wind changes evenly, and only a little.
pub fn Course.wind_band(self, height: F64) -> Band {
  above = @wind_heights.partition_point(layer => layer <= height)
  high = @wind_heights.get(above) else F64.infinity()
  low = @wind_heights.get(above - 1) else -F64.infinity()
  if above == 0 or above == @wind_heights.size { return Band { low, high } }

  change = (@wind_velocities[above] - @wind_velocities[above - 1]).length()
  reach = (high - low) * (max_wind_change / change)
  Band { low: max(low, height - reach), high: min(high, height + reach) }
}
