// Builds tables and holes for tests.
import ./holes { Hole }
import ./spans { Span }
import ./tables { Interval, Table }
import ./units { Depth, Grade, Length }

// Each row is a top, a bottom and a value.
pub fn table_of<T: Copy>(rows: [(Depth, Depth, T?)]) -> Table<T> {
  var built = Table.new<T>()
  for (top, bottom, value) in rows {
    expect built.add(Interval { span: Span { top, bottom }, value })
  }

  built
}

// Returns a hole of one-meter samples, each with its grade and the centimeters recovered.
pub fn hole_of_meters(samples: [(Grade?, Length?)]) -> Hole {
  var assays = List<(Depth, Depth, Grade?)>(), runs = List<(Depth, Depth, Length?)>()
  for index, (grade, core) in samples {
    assays.push((index * 100, index * 100 + 100, grade))
    runs.push((index * 100, index * 100 + 100, core))
  }

  Hole.new("", Table.new<Text>(), table_of(assays), table_of(runs))
}
