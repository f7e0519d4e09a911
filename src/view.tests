import random
import ./fixtures { holes_from, sample_holes }
import ./holes { Hole }
import ./viewer { Viewer, down, end_key, escape, home, left, page_down, page_up, right, up }

// Twelve meters that have each kind of missing core.
fn small_hole() -> List<Hole> {
  holes_from(
    "from,to,rock\n0,2.3,Tuff\n2.3,8,Skarn\n9,12,Quartz monzonite porphyry\n",
    "from,to,cu\n0,2,0\n2,4,1\n4,5,0.2\n5,7,2\n7,8,3\n9.5,11,0.4\n11,12,9\n",
    "from,to,recovered\n0,3,3\n3,5,2\n5,7,1\n7,8,0\n8,11,3\n",
  )
}

// Returns a table from the top of the hole, whose rows all have the same length and value.
fn even_rows(column: Str, count: Size, length: Int, value: Str) -> Text {
  var text = "from,to,{column}\n"
  for row in 0..count {
    text += "{meters(row * length)},{meters((row + 1) * length)},{value}\n"
  }

  text
}

// Returns the strips' row for this depth, from the depth onward, with one space between its parts.
fn row_at(screen: Str, depth: Str) -> Text {
  line = screen.lines().first_where(each => after_cursors(each).starts_with("{depth} "))
    else panic("no row for {depth} in {screen}")
  after_cursors(line)
}

fn after_cursors(line: Str) -> Text {
  var rest = ""
  for char in line.char_list().last_items(max(line.char_count() - 2, 0)) { rest.push_char(char) }
  rest.words().list().join(" ")
}

test "the strips line up by depth" {
  screen = Viewer.new(small_hole()).text_after("")
  expect screen.contains("0.00–12.00 m") and screen.contains("1 row = 1.00 m")
  expect row_at(screen, "2.00").starts_with("2.00 ~~~~.. Skarn + ")
  expect row_at(screen, "5.00").starts_with("5.00 ~~~~~~ ███ ")
  expect row_at(screen, "9.00").starts_with("9.00 ^^^^^^ Quartz monzo… 0.400*██")
  expect row_at(screen, "12.00") == "12.00 end of hole"
}

test "a new rock type is named, even if its name is cut to look like the one above" {
  holes = holes_from(
    "from,to,rock\n0,4,Quartz monzonite porphyry\n4,12,Quartz monzonite breccia",
    "from,to,cu\n0,12,0",
    "from,to,recovered\n0,12,12",
  )
  screen = Viewer.new(holes).text_after("")
  expect row_at(screen, "3.00") == "3.00 ...... 0.000"
  expect row_at(screen, "4.00") == "4.00 ~~~~~~ Quartz monzo… 0.000"
}

test "missing core is told apart from a grade of zero" {
  screen = Viewer.new(small_hole()).text_after("")
  expect row_at(screen, "0.00").starts_with("0.00 ...... Tuff 0.000")
  expect row_at(screen, "7.00") == "7.00 ~~~~~~ ██████ – no core"
  expect row_at(screen, "8.00") == "8.00 not logged – no assay"
  expect row_at(screen, "11.00") == "11.00 ^^^^^^ ?????? – unlogged"
}

test "core below the detection limit is sampled, and counts at 0%" {
  grades = "from,to,cu\n0,6,1\n6,12," + each("<0.01", "< 0.01", "<100")
  holes = holes_from("from,to,rock\n0,12,Skarn", grades, "from,to,recovered\n0,12,12")
  screen = Viewer.new(holes).text_after("")
  expect screen.contains("12.00 m blends to 0.500% Cu") and screen.contains("\n12.00 m sampled\n")
  expect screen.contains("1 stretch ")
    and Viewer.new(holes).text_after("n").contains("A 0.00 to B 6.00 ")
}

test "a stub that a run picks up is credited to no run" {
  recovery = "from,to,recovered\n0,3,2.7\n3,6,3.3"
  holes = holes_from("from,to,rock\n0,6,Skarn", "from,to,cu\n0,6,2", recovery)
  expect Viewer.new(holes).text_after("").contains("\n5.70 m sampled, 0.30 m lost\n")
}

test "a coarse row blends its samples, and still shows a centimeter of loss" {
  holes = holes_from(
    "from,to,rock\n0,1000,Tuff",
    "from,to,cu\n0,10,4\n10,40,0",
    "from,to,recovered\n0,40,40\n40,900,860\n900,1000,99.99",
  )
  screen = Viewer.new(holes).text_after("")
  expect screen.contains("1 row = 100.00 m") and row_at(screen, "0.00").contains(" 1.000*")
  expect row_at(screen, "900.00") == "900.00 ...... ▏ – no assay"
}

test "the sample opens on all of its first hole" {
  screen = Viewer.new(sample_holes()).text_after("")
  expect screen.starts_with("DH-01") and row_at(screen, "240.00") == "240.00 end of hole"
}

test "a small terminal is told what's needed" {
  expect Viewer.new(small_hole(), each((79, 24), (80, 15)))
    .text_after("")
    .contains("needs 80 columns")
}

test "the cursors start around the whole hole, and every centimeter is listed" {
  screen = Viewer.new(small_hole()).text_after("")
  expect screen.contains("A 0.00 to B 12.00  12.00 m blends to 0.640% Cu")
  expect screen.contains("7.50 m sampled, 2.00 m lost, 1.50 m not assayed, 1.00 m unlogged")
  expect screen.contains(
    "5.70 m Skarn, 3.00 m Quartz monzonite porphyry, 2.30 m Tuff, 1.00 m rock not"
  )
}

test "each cursor moves by rows and by boundaries, and they may cross" {
  expect Viewer.new(small_hole())
    .text_after("{right}{right}\t{up.repeat(8)}")
    .contains("A 2.30 to B 4.00  1.70 m blends to 1.000% Cu")
  expect Viewer.new(small_hole())
    .text_after("{down.repeat(7)} {left}{home}jjj")
    .contains("A 7.00 to B 3.00  4.00 m blends to 1.066% Cu")
}

test "j, k and = do what the arrows and + do" {
  frame = Viewer.new(sample_holes()).press("jjjk=")
  expect frame.runs() == Viewer.new(sample_holes()).press("{down.repeat(3)}{up}+").runs()
  expect frame.text().contains("1 row = 10.00 m") and frame.text().contains("A 40.00 to B 240.00")
}

test "cursors around lost core have no grade" {
  screen = Viewer.new(small_hole()).text_after("{down.repeat(7)}\t{up.repeat(4)}")
  expect screen.contains("1.00 m blends to no grade") and screen.contains("\n1.00 m lost\n")
}

test "zooming changes the scale, and not the blend" {
  screen =
    Viewer.new(small_hole()).text_after("jj" + each("+", "++++++++", "+-", "---", "z", "+++f"))
  expect screen.contains("A 2.00 to B 12.00  10.00 m blends to 0.872% Cu")
}

test "minus doesn't zoom in after the terminal has grown" {
  var viewer = Viewer.new(small_hole()), scales = List<Int>()
  for (rows, keys) in [(24, "+"), (75, ""), (75, "-")] {
    viewer.resize((80, rows))
    _ = viewer.press(keys)
    scales.push(viewer.screen.app.viewport.scale())
  }

  expect scales[2] >= scales[1]
}

test "the strips scroll to follow the cursor" {
  screen = Viewer.new(small_hole()).text_after("+++\t")
  expect screen.contains("1 row = 0.10 m") and row_at(screen, "12.00") == "12.00 end of hole"
  expect screen.contains("\n↑ ") and screen.contains("\n B   12.00")
  expect Viewer.new(small_hole()).text_after("+++{page_down}").contains("\nA↓ ")
}

test "a stretch is outlined over its own depths" {
  screen = Viewer.new(sample_holes()).text_after("nnz")
  expect screen.contains("5 stretches with grade ≥ 0.500%, length ≥ 6.00 m, waste run ≤ 3.00 m")
  expect row_at(screen, "92.00").ends_with("┐ #2 11.85 m 0.576%")
  expect row_at(screen, "94.00").ends_with("│") and row_at(screen, "103.00").ends_with("┘")
  expect row_at(screen, "91.00").ends_with("▍") and row_at(screen, "104.00").ends_with("▊")
}

test "a label gives the core in hand, and the summary gives both lengths" {
  holes = holes_from(
    "from,to,rock\n0,60,Skarn",
    "from,to,cu\n0,60,2",
    even_rows("recovered", 40, 150, "0.15"),
  )
  expect Viewer.new(holes).text_after("").contains("#1 6.00 m 2.000%")
  screen = Viewer.new(holes).text_after("n")
  expect screen.contains("60.00 m blends to 2.000% Cu  #1, waste run 2.70 m")
  expect screen.contains("6.00 m sampled, 54.00 m lost")
}

test "the heading and the help say that a label's length is sampled, at 80 columns" {
  expect Viewer.new(small_hole()).text_after("").contains("Stretch (sampled m)")
  for (keys, rows) in [("?", 24), ("?{page_down}", 16)] {
    expect Viewer.new(small_hole(), (80, rows))
      .text_after(keys)
      .contains("a stretch's number, its sampled length and its grade")
  }
}

test "n and p put the cursors around each stretch in turn" {
  first = "A 26.00 to B 48.00  22.00 m blends to 1.228% Cu  #1, waste run 1.00 m"
  expect Viewer.new(sample_holes())
    .text_after(each("n", "nnp", "nnnnnn", "ppppp", "jjjp"))
    .contains(first)
  expect Viewer.new(sample_holes()).text_after("jjjn").contains("A 92.00 to B 104.00")
}

test "each stretch shows its own run of waste" {
  holes = holes_from(
    "from,to,rock\n0,30,Skarn",
    "from,to,cu\n0,4,2\n4,5,0\n5,9,2\n9,15,0\n15,20,2\n20,22.5,0\n22.5,30,2",
    "from,to,recovered\n0,30,30",
  )
  expect Viewer.new(holes).text_after("n").contains("#1, waste run 1.00 m")
  expect Viewer.new(holes).text_after("nn").contains("#2, waste run 2.50 m")
}

test "finer assays don't hide lost core" {
  grades = each("from,to,cu\n0,12,2", even_rows("cu", 12, 100, "2"))
  holes = holes_from("from,to,rock\n0,12,Skarn", grades, even_rows("recovered", 2, 600, "4.4"))
  expect Viewer.new(holes).text_after("").contains("0 stretches")
  screen = Viewer.new(holes).text_after("w3.2\rn")
  expect screen.contains("1 stretch ") and screen.contains("#1 8.80 m 2.000%")
  expect screen.contains("A 0.00 to B 12.00  12.00 m blends to 2.000% Cu  #1, waste run 3.20 m")
}

test "a drill run's loss counts once, and not against a stretch that only meets its end" {
  holes = holes_from(
    "from,to,rock\n0,12,Skarn",
    even_rows("cu", 12, 100, "2"),
    "from,to,recovered\n0,3,3\n3,9,0.6\n9,12,3",
  )
  expect Viewer.new(holes).text_after("").contains("0 stretches")
  for (keys, count, summary) in [
    ("l3\rn", "2 stretches", "A 0.00 to B 3.00  3.00 m blends to 2.000% Cu  #1, waste run 0.00 m"),
    (
      "l3\rnn",
      "2 stretches",
      "A 9.00 to B 12.00  3.00 m blends to 2.000% Cu  #2, waste run 0.00 m",
    ),
    (
      "w5.4\rn",
      "1 stretch ",
      "A 0.00 to B 12.00  12.00 m blends to 2.000% Cu  #1, waste run 5.40 m",
    ),
  ] {
    screen = Viewer.new(holes).text_after(keys)
    expect screen.contains(count) and screen.contains(summary)
  }
}

test "a run of waste is the poor core and the whole loss of the drill runs that it touches" {
  holes = holes_from(
    "from,to,rock\n0,10,Skarn",
    "from,to,cu\n0,2,2\n2,4,2\n4,6,0.1\n6,8,2\n8,10,2",
    "from,to,recovered\n0,5,4\n5,10,4.5",
  )
  expect Viewer.new(holes).text_after("").contains("0 stretches")
  screen = Viewer.new(holes).text_after("w3.2\rn")
  expect screen.contains("1 stretch ") and screen.contains("#1 8.50 m 1.620%")
  expect screen.contains("A 0.00 to B 10.00  10.00 m blends to 1.620% Cu  #1, waste run 3.20 m")
}

test "n does nothing when there's no stretch" {
  expect Viewer.new(small_hole()).text_after("n") == Viewer.new(small_hole()).text_after("")
  expect Viewer.new(small_hole()).text_after("").contains("0 stretches")
}

test "a cursor can be typed, to the centimeter" {
  screen = Viewer.new(small_hole()).text_after("a3.99\rb4.02 m\r")
  expect screen.contains("A 3.99 to B 4.02  0.03 m blends to 0.466% Cu")
  expect Viewer.new(small_hole()).text_after("b{up}{up}\r").contains("A 0.00 to B 11.98")
}

test "typing the criteria finds the stretches again" {
  expect Viewer.new(small_hole()).text_after("l3\r").contains("#1 4.00 m 1.050%")
  expect Viewer.new(small_hole()).text_after("l3\rw1.99\r").contains("0 stretches")
  screen = Viewer.new(small_hole()).text_after("l1\rg1.5%\r")
  expect screen.contains("1 stretch with grade ≥ 1.500%") and screen.contains("#1 1.00 m 2.000%")
}

test "the arrows show their effect at once, and Escape undoes it" {
  stepped = "l{down.repeat(3)}"
  expect Viewer.new(small_hole()).text_after(stepped).contains("#1 4.00 m 1.050%")
  expect Viewer.new(small_hole()).text_after("{stepped}\r")
    == Viewer.new(small_hole()).text_after("l3\r")
  expect Viewer.new(small_hole()).text_after("{stepped}{escape}")
    == Viewer.new(small_hole()).text_after("")
  expect Viewer.new(small_hole()).text_after("w{down.repeat(9)}").contains("waste run ≤ 0.00 m")
}

test "Escape leaves the same cursor active" {
  var viewer = Viewer.new(small_hole())
  before = viewer.screen.app.cursors
  _ = viewer.press("b{up.repeat(each(0, 2))}{escape}")
  expect viewer.screen.app.cursors == before
}

test "a value that's refused changes nothing, and the prompt stays open" {
  screen = Viewer.new(small_hole()).text_after("a" + each("12.01", "-1", "1.005", "q") + "\r")
  expect screen.contains("enter 0.00 m to 12.00 m") and screen.contains("A 0.00 to B 12.00")
  expect Viewer.new(small_hole()).text_after("g0.0001\r").contains("enter 0.000% to 100.000%")
}

test "another hole opens whole, with the same criteria" {
  screen = Viewer.new(sample_holes()).text_after("g0.6\rn++" + each("]", "["))
  expect screen.starts_with("DH-02 (2 of 2)  0.00–120.00 m  1 row = 10.00 m")
  expect screen.contains("grade ≥ 0.600%") and screen.contains("A 0.00 to B 120.00")
  expect Viewer.new(sample_holes()).text_after("]]") == Viewer.new(sample_holes()).text_after("")
}

test "holes are told apart under the headings that exports use" {
  holes = holes_from(
    "BHID,from,to,rock\nA,0,12,Skarn",
    "Hole_ID,from,to,cu\nB,0,12,2",
    "dhid,from,to,recovered\nC,0,12,12",
  )
  for at, name in ["A", "B", "C"] {
    screen = Viewer.new(holes).text_after("]".repeat(at))
    expect screen.starts_with("{name} ({at + 1} of 3)") and screen.contains("0 stretches")
  }
}

test "one hole is lined up, though each file has its own heading for it" {
  grades = each("Hole_ID,from,to,cu\nA,0,12,2", "Hole_ID,hole,from,to,cu\n17,A,0,12,2")
  holes = holes_from("BHID,from,to,rock\nA,0,12,Skarn", grades, "dhid,from,to,recovered\nA,0,12,12")
  screen = Viewer.new(holes).text_after("")
  expect screen.starts_with("A  0.00–12.00 m") and screen.contains("1 stretch ")
}

test "with one hole, the hole keys change nothing" {
  expect Viewer.new(small_hole()).text_after("jj+]") == Viewer.new(small_hole()).text_after("jj+")
}

test "the help fits on the screen, and takes the keys until it's closed" {
  screen = Viewer.new(small_hole()).text_after("?")
  expect screen.contains("Page Down, Home, End)") and screen.contains("several that share a row")
  expect Viewer.new(small_hole()).text_after("?jj" + each("?", "q", escape))
    == Viewer.new(small_hole()).text_after("")
}

test "the help gives the composite's keys and its mark" {
  (keys, rows) = each(("", 24), (page_down, 16))
  screen = Viewer.new(small_hole(), (80, rows)).text_after("?")
    + Viewer.new(small_hole(), (80, rows)).text_after("?{keys}")
  for text in ["c  x  ", "or remove it", "Enter shows, Esc closes", "save the list", "Depth ●"] {
    expect screen.contains(text)
  }
}

test "whatever is pressed, at any size, the cursor stays in view and in the hole" {
  var keys: List<Text> = [up, down, left, right, home, page_down, end_key, page_up, escape]
  for key in "\r\r\t +-+fznp[]abglwccvx?01.5".chars { keys.push("{key}") }
  var rng = random.new(each(0..4))
  var viewer = Viewer.new(if rng.below(2) == 0 { sample_holes() } else { small_hole() })
  for _ in 0..1500 {
    if rng.below(20) == 0 { viewer.resize((80 + rng.below(60), 16 + rng.below(30))) }
    _ = viewer.press(keys[rng.below(keys.size)])
    app = viewer.screen.app
    expect app.hole().span.contains(app.cursors.span())
    expect 0 <= app.viewport.row_of(app.cursors.depth()) < app.viewport.rows
  }
}
