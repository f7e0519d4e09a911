// The numbers that the user can type or step: the cursors' depths and the criteria.
import ./units { ChosenPercent, ShownPercent }

// Values and steps are in centimeters, or for the grade in parts per million.
pub table Field | key: Char | title: Str       | step: Int {
  cursor_a      | 'a'       | "Cursor A"       | 1
  cursor_b      | 'b'       | "Cursor B"       | 1
  grade         | 'g'       | "Grade"          | 500
  min_length    | 'l'       | "Minimum length" | 100
  max_waste     | 'w'       | "Waste limit"    | 50
}

// The unit may be left out.
pub fn Field.parse(self, text: Str) -> Int? {
  number = text.trim().trim_suffix(if self is :grade { "%" } else { "m" }).trim()
  if self is not :grade { return units.parse_meters(number) }
  units.grade_of(try ChosenPercent.of(try ShownPercent.read(number)))
}

pub fn Field.format(self, value: Int) -> Text {
  if self is :grade { "{units.percent(value)}%" } else { "{units.meters(value)} m" }
}
