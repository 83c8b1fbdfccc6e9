// What a call can fail with. A broken `where` would abort the C program, so the caller's records
// have plain numbers, and a bad one comes back as a Problem that names its field.

pub table Fault      | subject: Str? | explanation: Str {
  oil_density        | none          | "the oil's density_kg_m3 must be from 1e-9 to 1e9"
  oil_viscosity      | none          | "the oil's viscosity must be a curve of values from 1e-9 to 1e9"
  zone_volume        | "zone"        | "volume_l must be from 1e-9 to 1e9"
  zone_floor         | "zone"        | "floor_cm2 must be from 0 to 1e9"
  zone_lift          | "zone"        | "lift must be a curve of chances from 0 to 1"
  zone_balance       | "zone"        | "the flows in and out must agree to within 1%"
  passage_ends       | "passage"     | "from and to must be zones"
  passage_flow       | "passage"     | "its flow must be from 0 to 1e9"
  part_kind          | "part"        | "a gear needs at least one mesh, and a bearing at least one roller"
  part_rpm           | "part"        | "rpm must be from 0 to 1e9"
  part_wear          | "part"        | "wear must be a curve of rates from 0 to 1e9"
  part_load_exponent | "part"        | "load_exponent must be above 0 and at most 20"
  part_damage        | "part"        | "initial_mm2 must be from 0 to 1e9, and failure_mm2 from 1e-9 to 1e9"
  part_flakes        | "part"        | "flakes needs an entry, with each size_um from 1 and each share from 1e-9, up to 1e9"
  part_dents         | "part"        | "dent_chance must be a curve of chances, and dent_factor from 0 to 1e9"
  part_zone          | "part"        | "zone must be a zone"
  part_density       | "part"        | "density_kg_m3 must be from the oil's density to 1e9"
  plug_passage       | "plug"        | "passage must be a passage"
  plug_capture       | "plug"        | "capture must be a curve of chances from 0 to 1"
  plug_gap           | "plug"        | "gap_um must be from 1 to 1e9"
  plug_reach         | "plug"        | "reach_percent must be from 1 to 100"
  filter_passage     | "filter"      | "passage must be a passage"
  filter_capture     | "filter"      | "capture must be a curve of chances from 0 to 1"
  filter_capacity    | "filter"      | "capacity_mm2 must be from 1e-9 to 1e9"
  max_particles      | none          | "max_particles must be at least 1"
  leg_seconds        | "leg"         | "seconds can't be negative"
  leg_fractions      | "leg"         | "torque, speed and pump must be from 0 to 1e9"
  leg_temperature    | "leg"         | "oil_celsius must be from -1e9 to 1e9"
  no_such_plug       | "plug"        | "the design has no such plug"
  no_such_filter     | "filter"      | "the design has no such filter"
  flow_count         | none          | "there must be one flow for each passage"
  too_many_particles | none          | "the gearbox can't wear further without going over max_particles"
  no_trials          | none          | "a study needs at least one layout, one pit and one seed"
  seed_range         | none          | "the seeds can't go past the largest, 2^64 - 1"
  too_many_trials    | none          | "a study can have at most a million trials"
  pit_part           | "pit"         | "part must be a part"
  pit_area           | "pit"         | "area_mm2 must be from 0 to 1e9"
  flight_seconds     | none          | "the flight must last at least a second"
  max_flights        | none          | "max_flights must be at least 1"
  service_interval   | none          | "the flights between services can't be negative"
  needed_notice      | none          | "needed_notice_seconds must be at least 1"
  no_such_part       | "part"        | "the design has no such part"
  part_pit_area      | "part"        | "a pit's area_mm2 must be from 0 to 1e9"
  pit_below_damage   | "part"        | "a pit's area_mm2 can't be less than the damage that the part already has"
  clock_limit        | none          | "the clock can't go past 2^63 - 1 seconds"
}

pub data Problem {
  fault: Fault,
  // The position of the item at fault in its list. It's 0 if the fault isn't about an item.
  index: Int = 0,
}

export fn Problem.message(self) -> Text {
  subject = @fault.subject else return @fault.explanation
  "{subject} {@index}: {@fault.explanation}"
}

// Why a study was refused.
pub data StudyProblem {
  problem: Problem,
  // If a plug is at fault, the position of its layout.
  layout: Int? = none,
}

export fn StudyProblem.message(self) -> Text {
  layout = @layout else return @problem.message()
  "layout {layout}, {@problem.message()}"
}

pub fn insist(is_valid: Bool, fault: Fault, index: Int = 0) {
  if not is_valid { fail Problem { fault, index } }
}
