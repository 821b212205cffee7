// Every reason for which the library refuses a call.

// Why a call was refused. In C it is a single byte, with nothing to free.
pub table Problem | reason: Str {
  bad_table_axis  | "a table's axes need finite numbers from 0 up, in rising order"
  bad_table_size  | "a table needs one value for each Reynolds number and spin ratio"
  bad_table_value | "a table's values have to be finite, and drag can't be negative"
  bad_ball        | "a ball needs a positive mass and diameter"
  bad_inertia     | "a ball's inertia has to be above 0, and at most 2/3 of mass times radius squared"
  bad_spin_decay  | "spin decay has to be finite, and 0 or more"
  bad_grid        | "the ground needs a finite extent, a positive spacing, and at least 2 full rows of 2 heights"
  bad_height      | "the ground's heights have to be finite"
  bad_turf        | "a turf needs a positive firmness, a restitution from 0 to 1, and friction of 0 or more"
  bad_turf_map    | "each cell of the ground needs a turf from the list"
  bad_air         | "the air needs a positive density and viscosity"
  bad_wind        | "wind layers need finite velocities, and rising heights from 0 up"
  overflow        | "the numbers grew too large to work with, so check their units"
  bad_launch      | "a launch needs finite numbers, with a speed and a tee height of 0 or more"
  tee_off_map     | "the tee is off the map"
  bad_settings    | "time_step has to be above 0 and at most 0.05, max_steps at least 1, and rest_speed from 0 to 0.5"
  cup_off_map     | "the cup is off the map"
  no_launches     | "a trial needs at least one launch"
  bad_mark        | "the worst accepted mark has to be measured, left_in_bounce or left_in_flight"
}

// Says what's wrong, in English. The text is a constant, so it's never freed.
export fn Problem.message(self) -> Str { @reason }
