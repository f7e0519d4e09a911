// Builds tables for tests, from rows of top, bottom and value.
import ./spans { Span }
import ./tables { Interval, Table }
import ./units { Depth }

pub fn table_of<T: Copy>(rows: [(Depth, Depth, T?)]) -> Table<T> {
  var built = Table.new<T>()
  for (top, bottom, value) in rows {
    expect built.add(Interval { span: Span { top, bottom }, value })
  }

  built
}
