// What the planner knows about a car. The ranges leave room for anything from a bicycle to a truck.
import json { Json }

pub const max_capacity_wh = 2_000_000
pub const max_extra_wh_per_km = 1_000

pub type Percent = Int where 0 <= it <= 100
pub type WattHours = Int where 0 <= it <= max_capacity_wh
pub type Kilowatts = Int where 1 <= it <= 5_000

pub type Capacity = Int where 1 <= it <= max_capacity_wh
pub type Mass = Int where 1 <= it <= 100_000
pub type DragArea = Int where 0 <= it <= 200_000
pub type Rolling = Int where 1 <= it <= 1_000
pub type Efficiency = Int where 1 <= it <= 100
pub type Watts = Int where 0 <= it <= 100_000

// The watt-hours that each kilometer takes beyond what the model says, as in wind or cold.
pub type Extra = Int where 0 <= it <= max_extra_wh_per_km

// The most power that the battery takes from the end of the previous band up to this percent.
pub data Band { up_to_percent: Percent, kw: Kilowatts }

pub type Curve = List<Band> where is_curve(it), "must rise band by band, and end at 100 percent"

fn is_curve(bands: [Band]) -> Bool {
  var reached = 0
  for band in bands {
    if band.up_to_percent <= reached { return false }
    reached = band.up_to_percent
  }

  reached == 100
}

pub data Car is Json {
  capacity_wh: Capacity,
  mass_kg: Mass,
  drag_area_cm2: DragArea,    // the frontal area times the drag coefficient
  rolling_n_per_t: Rolling,   // rolling resistance, in newtons per tonne
  drive_percent: Efficiency,  // how much of the battery's energy reaches the wheels
  regen_percent: Percent,     // how much of a descent's spare energy reaches the battery
  accessories_w: Watts,       // heating, lights and the like, while driving
  curve: Curve,
}
