import ./model { plain_number }

test "meters are read to the centimeter" {
  expect parse_meters("12.34") == 1234 and parse_meters("7") == 700
  expect parse_meters("0.500") == 50 and parse_meters("20000") == max_depth
}

test "meters are never rounded or guessed" {
  expect parse_meters(each("", "3.048", "-1", "20000.01", "1,5", "3 m", "NaN", "1e99")) is none
}

test "a length reads back as it's shown" (length: Length) {
  expect parse_meters(meters(length)) == length
}

test "grades are read to a part per million" {
  expect parse_percent("0.0001") == 1 and parse_percent("1.25") == 12_500
  expect parse_percent("0") == 0 and parse_percent("100") == max_grade
}

test "a code for a missing sample isn't a grade" {
  expect parse_percent(each("", "-99", "<0.01", "NS", "100.0001", "0.00001")) is none
}

test "a grade is shown rounded down" {
  expect percent(4999) == "0.499" and percent(5000) == "0.500" and percent(0) == "0.000"
}

test "every short text is read as just the number that it spells, or refused" {
  var texts: List<Text> = [""], numbers = 0
  for _ in 0..5 {
    texts = texts.flat_map(text => "027.-+e, ".char_list().map(char => "{text}{char}"))
    for text in texts {
      expect parse_meters(text) == plain_number(text, 2, 2_000_000)
      expect parse_percent(text) == plain_number(text, 4, 1_000_000)
      if parse_meters(text) is not none { numbers += 1 }
    }
  }

  expect numbers > 1000
}

test "a mass is rounded down to 0.1 kg" {
  expect mass_of(1967, 4.2).text() == "82.6" and mass_of(2, 4.99).text() == "0.0"
  expect mass_of(2, 5).text() == "0.1" and mass_of(max_depth, 100).text() == "2000000.0"
}
