// Depths, lengths and grades. They're whole centimeters and whole parts per million, so that sums
// and comparisons are exact. People read and write them as meters and percent.

// 20 km, in centimeters. No hole has been drilled that deep, so a larger number is a mistake.
pub const max_depth = 2_000_000

// Pure copper, in parts per million.
pub const max_grade = 1_000_000

pub type Depth = Int where 0 <= it <= max_depth
pub type Length = Int where 0 <= it <= max_depth
pub type Grade = Int where 0 <= it <= max_grade

pub type Meters = Decimal(2)
type Percent = Decimal(4)
pub type ShownPercent = Decimal(3)

// The parts per million in the last digit of a grade on the screen.
pub const shown_grade_step = 10

// What the user may ask for. A chosen grade has no more decimals than the screen shows, so that a
// grade that meets it never looks lower.
pub type ChosenMeters = Meters where 0 <= it <= 20_000
pub type ChosenPercent = ShownPercent where 0 <= it <= 100

pub fn grade_of(chosen: ChosenPercent) -> Grade { chosen.units * shown_grade_step }

pub const meters_format = "meters from 0 to 20000, with at most 2 decimals"
pub const percent_format = "a percentage from 0 to 100, with at most 4 decimals"

pub fn parse_meters(text: Str) -> Length? { Length.of((try Meters.read(text)).units) }

pub fn parse_percent(text: Str) -> Grade? { Grade.of((try Percent.read(text)).units) }

pub fn meters(centimeters: Int) -> Text { Meters.units(centimeters).text() }

// Rounds down, so that rock just under a grade never seems to reach it.
pub fn percent(grade: Grade) -> Text { ShownPercent.units(grade / shown_grade_step).text() }

// What a meter of sampled core weighs.
pub type KgPerMeter = Decimal(2) where 0 < it <= 100

pub const half_hq_core: KgPerMeter = 4.2

pub type Kilograms = Decimal(1)

// Rounds down, so that a trial never counts on core that isn't there.
pub fn mass_of(centimeters: Int, kg_per_m: KgPerMeter) -> Kilograms {
  // A centimeter at 0.01 kg to the meter is a thousandth of 0.1 kg.
  claim 0 <= centimeters * kg_per_m.units - 1000 * result.units < 1000

  Kilograms.units((centimeters * kg_per_m.units).floor_div(1000))
}
