// The tables and holes that tests share. Random ones are in model.tests, and exports.tests writes
// those as CSV.
import ./holes { Hole }
import ./matching
import ./sheets { Sheet }
import ./spans { Span }
import ./tables { Interval, Table }
import ./units { Depth, Grade, Length }

// Each row is a top, a bottom and a value.
pub fn table_of<T: Copy>(rows: [(Depth, Depth, T?)]) -> Table<T> {
  var built = Table.new<T>()
  for (top, bottom, value) in rows {
    expect built.add(Interval { span: Span { top, bottom }, value })
  }

  built
}

// Returns a hole of one-meter samples, each with its grade and the centimeters recovered.
pub fn hole_of_meters(samples: [(Grade?, Length?)]) -> Hole {
  var assays = List<(Depth, Depth, Grade?)>(), runs = List<(Depth, Depth, Length?)>()
  for index, (grade, core) in samples {
    assays.push((index * 100, index * 100 + 100, grade))
    runs.push((index * 100, index * 100 + 100, core))
  }

  Hole.new("", Table.new<Text>(), table_of(assays), table_of(runs))
}

// These read a table's text as the program does, from the files named here.
pub fn rocks_from(text: Str) -> Sheet<Text> { sheets.read_rocks("rocks.csv", text) }
pub fn grades_from(text: Str) -> Sheet<Grade> { sheets.read_grades("grades.csv", text) }
pub fn recovery_from(text: Str) -> Sheet<Length> { sheets.read_recovery("recovery.csv", text) }

pub fn holes_from(rocks: Str, grades: Str, recovery: Str) -> List<Hole> {
  matching.holes_of(rocks_from(rocks), grades_from(grades), recovery_from(recovery))
}

pub const sample_rocks: Str = embed "../sample/rocks.csv"
pub const sample_grades: Str = embed "../sample/grades.csv"
pub const sample_recovery: Str = embed "../sample/recovery.csv"

pub fn sample_holes() -> List<Hole> { holes_from(sample_rocks, sample_grades, sample_recovery) }

// What the first stretches of the sample's two holes make.
pub const two_picks = "Composite: 2 picks, 41.79 m sampled, 1.029% Cu, 175.5 kg"

// A rich hole that lost most of its core, and then a poor one, Q, that lost none.
pub fn rich_and_poor_holes(rich_cell: Str) -> List<Hole> {
  holes_from(
    "hole,from,to,rock",
    "hole,from,to,cu\n{rich_cell},0,10,2\nQ,0,10,0.5",
    "hole,from,to,recovered\n{rich_cell},0,10,2\nQ,0,10,10",
  )
}

// One hole with no name, which has forty rock types of 10 m each.
pub fn banded_hole() -> List<Hole> {
  var rocks = "from,to,rock"
  for band in 0..40 { rocks += "\n{band * 10},{band * 10 + 10},Rock {band}" }
  holes_from(rocks, "from,to,cu\n0,400,2", "from,to,recovered\n0,400,400")
}

// Returns a meter of each hole, from tables whose hole column is last. There, a name can span lines
// without seeming to swallow a row.
pub fn holes_named(names: [Text]) -> List<Hole> {
  rows = names.map(name => "0,1,1,\"{name.replace("\"", "\"\"")}\"").join("\n")
  holes_from("from,to,rock,hole", "from,to,cu,hole\n{rows}", "from,to,recovered,hole\n{rows}")
}
