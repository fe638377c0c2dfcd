// Why a call was refused. A call that's refused changes nothing.
pub table Problem   | message: Str {
  bad_grid          | "the terrain needs columns * rows cells, and at least one"
  bad_cell_size     | "a cell must be 0.1 to 1000 m wide"
  bad_cell          | "a cell's elevation and cover must be within 10 km of 0, and cover can't be negative"
  bad_height        | "an animal's height must be 0.1 to 10 m"
  bad_speeds        | "speeds must have 0.1 <= walk_speed <= run_speed <= 40 m/s"
  bad_ranges        | "sight_range, hearing_range and flight_distance must be 0 to 100 km"
  bad_trust         | "trust must be 0 to 1"
  bad_time          | "each of a temperament's times must be from 0.05 s to 7 days"
  calms_too_fast    | "calm_time must be longer than alarm_time"
  drinks_too_slowly | "thirst_time must be longer than drink_time"
  unknown_species   | "no species has that id"
  no_adults         | "a herd needs at least one adult"
  bad_thirst        | "thirst must be 0 to 1"
  bad_home          | "a herd's home must be on open ground"
  no_way_to_water   | "there's no way on foot from that home to any water"
  bad_elapsed       | "the time that has passed must be 0 to 7 days"
  off_map           | "that point is off the map"
  bad_vehicle       | "a vehicle's height must be 0 to 10 km, and its speed must be finite"
  bad_lens          | "a lens must be 0 to 10 km above the ground"
  bad_camera        | "a camera needs a finite heading, and a field of view over 0 and up to pi"
  unknown_animal    | "no animal has that id"
  bad_patience      | "a patience must be 10 to 3600 s"
}
