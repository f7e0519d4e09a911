// A Session runs the view with no terminal.
import random
import ./fixtures { holes_from, sample_holes }
import ./viewer { default_criteria }

fn app_of(rocks: Str, grades: Str, recovery: Str) -> App {
  App.new(holes_from(rocks, grades, recovery), default_criteria)
}

fn sample_app() -> App { App.new(sample_holes(), default_criteria) }

// Twelve meters that have each kind of missing core.
fn small_app() -> App {
  app_of(
    "from,to,rock\n0,2.3,Tuff\n2.3,8,Skarn\n9,12,Quartz monzonite porphyry\n",
    "from,to,cu\n0,2,0\n2,4,1\n4,5,0.2\n5,7,2\n7,8,3\n9.5,11,0.4\n11,12,9\n",
    "from,to,recovered\n0,3,3\n3,5,2\n5,7,1\n7,8,0\n8,11,3\n",
  )
}

// Returns a table from the top of the hole, whose rows all have the same length and value.
fn even_rows(column: Str, count: Size, length: Int, value: Str) -> Text {
  var text = "from,to,{column}\n"
  for row in 0..count {
    text += "{meters(row * length)},{meters((row + 1) * length)},{value}\n"
  }

  text
}

// Returns the text on the screen after these keys are typed.
fn screen_after(take app: App, keys: Str, size: (Int, Int) = (80, 24)) -> Text {
  var state = Screen.new(app), session = ui.Session.new(size)
  session.send_keys(keys, uses_alt: false)
  session.render((edit provider) => with ui.View = edit provider { state.show() }).text()
}

// Returns the strips' row for this depth, from the depth onward, with one space between its parts.
fn row_at(screen: Str, depth: Str) -> Text {
  line = screen.lines().first_where(each => after_cursors(each).starts_with("{depth} "))
    else panic("no row for {depth} in {screen}")
  after_cursors(line)
}

fn after_cursors(line: Str) -> Text {
  var rest = ""
  for char in line.char_list().last_items(max(line.char_count() - 2, 0)) { rest.push_char(char) }
  rest.words().list().join(" ")
}

const up = "\x1b[A"
const down = "\x1b[B"
const right = "\x1b[C"
const left = "\x1b[D"
const home = "\x1b[H"
const page_down = "\x1b[6~"

test "the strips line up by depth" {
  screen = screen_after(small_app(), "")
  expect screen.contains("0.00–12.00 m") and screen.contains("1 row = 1.00 m")
  expect row_at(screen, "2.00").starts_with("2.00 ~~~~.. Skarn + ")
  expect row_at(screen, "5.00").starts_with("5.00 ~~~~~~ ███ ")
  expect row_at(screen, "9.00").starts_with("9.00 ^^^^^^ Quartz monzo… 0.400*██")
  expect row_at(screen, "12.00") == "12.00 end of hole"
}

test "a new rock type is named, even if its name is cut to look like the one above" {
  app = app_of(
    "from,to,rock\n0,4,Quartz monzonite porphyry\n4,12,Quartz monzonite breccia",
    "from,to,cu\n0,12,0",
    "from,to,recovered\n0,12,12",
  )
  screen = screen_after(app, "")
  expect row_at(screen, "3.00") == "3.00 ...... 0.000"
  expect row_at(screen, "4.00") == "4.00 ~~~~~~ Quartz monzo… 0.000"
}

test "missing core is told apart from a grade of zero" {
  screen = screen_after(small_app(), "")
  expect row_at(screen, "0.00").starts_with("0.00 ...... Tuff 0.000")
  expect row_at(screen, "7.00") == "7.00 ~~~~~~ ██████ – no core"
  expect row_at(screen, "8.00") == "8.00 not logged – no assay"
  expect row_at(screen, "11.00") == "11.00 ^^^^^^ ?????? – unlogged"
}

test "core below the detection limit is sampled, and counts at 0%" {
  grades = "from,to,cu\n0,6,1\n6,12," + each("<0.01", "< 0.01", "<100")
  app = app_of("from,to,rock\n0,12,Skarn", grades, "from,to,recovered\n0,12,12")
  screen = screen_after(app, "")
  expect screen.contains("12.00 m blends to 0.500% Cu") and screen.contains("\n12.00 m sampled\n")
  expect screen.contains("1 stretch ") and screen_after(app, "n").contains("A 0.00 to B 6.00 ")
}

test "a stub that a run picks up is credited to no run" {
  recovery = "from,to,recovered\n0,3,2.7\n3,6,3.3"
  app = app_of("from,to,rock\n0,6,Skarn", "from,to,cu\n0,6,2", recovery)
  expect screen_after(app, "").contains("\n5.70 m sampled, 0.30 m lost\n")
}

test "a coarse row blends its samples, and still shows a centimeter of loss" {
  app = app_of(
    "from,to,rock\n0,1000,Tuff",
    "from,to,cu\n0,10,4\n10,40,0",
    "from,to,recovered\n0,40,40\n40,900,860\n900,1000,99.99",
  )
  screen = screen_after(app, "")
  expect screen.contains("1 row = 100.00 m") and row_at(screen, "0.00").contains(" 1.000*")
  expect row_at(screen, "900.00") == "900.00 ...... ▏ – no assay"
}

test "the sample opens on all of its first hole" {
  screen = screen_after(sample_app(), "")
  expect screen.starts_with("DH-01") and row_at(screen, "240.00") == "240.00 end of hole"
}

test "a small terminal is told what's needed" {
  expect screen_after(small_app(), "", each((79, 24), (80, 15))).contains("needs 80 columns")
}

test "the cursors start around the whole hole, and every centimeter is listed" {
  screen = screen_after(small_app(), "")
  expect screen.contains("A 0.00 to B 12.00  12.00 m blends to 0.640% Cu")
  expect screen.contains("7.50 m sampled, 2.00 m lost, 1.50 m not assayed, 1.00 m unlogged")
  expect screen.contains(
    "5.70 m Skarn, 3.00 m Quartz monzonite porphyry, 2.30 m Tuff, 1.00 m rock not"
  )
}

test "each cursor moves by rows and by boundaries, and they may cross" {
  expect screen_after(small_app(), "{right}{right}\t{up.repeat(8)}")
    .contains("A 2.30 to B 4.00  1.70 m blends to 1.000% Cu")
  expect screen_after(small_app(), "{down.repeat(7)} {left}{home}jjj")
    .contains("A 7.00 to B 3.00  4.00 m blends to 1.066% Cu")
}

test "cursors around lost core have no grade" {
  screen = screen_after(small_app(), "{down.repeat(7)}\t{up.repeat(4)}")
  expect screen.contains("1.00 m blends to no grade") and screen.contains("\n1.00 m lost\n")
}

test "zooming changes the scale, and not the blend" {
  screen = screen_after(small_app(), "jj" + each("+", "++++++++", "+-", "---", "z", "+++f"))
  expect screen.contains("A 2.00 to B 12.00  10.00 m blends to 0.872% Cu")
}

test "minus doesn't zoom in after the terminal has grown" {
  var state = Screen.new(small_app()), session = ui.Session.new((80, 24)), scales = List<Int>()
  for (rows, keys) in [(24, "+"), (75, ""), (75, "-")] {
    session.resize((80, rows))
    session.send_keys(keys, uses_alt: false)
    _ = session.render((edit provider) => with ui.View = edit provider { state.show() })
    scales.push(state.app.viewport.scale())
  }

  expect scales[2] >= scales[1]
}

test "the strips scroll to follow the cursor" {
  screen = screen_after(small_app(), "+++\t")
  expect screen.contains("1 row = 0.10 m") and row_at(screen, "12.00") == "12.00 end of hole"
  expect screen.contains("\n↑ ") and screen.contains("\n B   12.00")
  expect screen_after(small_app(), "+++{page_down}").contains("\nA↓ ")
}

test "a stretch is outlined over its own depths" {
  screen = screen_after(sample_app(), "nnz")
  expect screen.contains("5 stretches with grade ≥ 0.500%, length ≥ 6.00 m, waste run ≤ 3.00 m")
  expect row_at(screen, "92.00").ends_with("┐ #2 11.85 m 0.576%")
  expect row_at(screen, "94.00").ends_with("│") and row_at(screen, "103.00").ends_with("┘")
  expect row_at(screen, "91.00").ends_with("▍") and row_at(screen, "104.00").ends_with("▊")
}

test "a label gives the core in hand, and the summary gives both lengths" {
  app = app_of(
    "from,to,rock\n0,60,Skarn",
    "from,to,cu\n0,60,2",
    even_rows("recovered", 40, 150, "0.15"),
  )
  expect screen_after(app, "").contains("#1 6.00 m 2.000%")
  screen = screen_after(app, "n")
  expect screen.contains("60.00 m blends to 2.000% Cu  #1, waste run 2.70 m")
  expect screen.contains("6.00 m sampled, 54.00 m lost")
}

test "the heading and the help say that a label's length is sampled, at 80 columns" {
  expect screen_after(small_app(), "").contains("Stretch (sampled m)")
  for (keys, rows) in [("?", 24), ("?{page_down}", 16)] {
    expect screen_after(small_app(), keys, (80, rows))
      .contains("a stretch's number, its sampled length and its grade")
  }
}

test "n and p put the cursors around each stretch in turn" {
  first = "A 26.00 to B 48.00  22.00 m blends to 1.228% Cu  #1, waste run 1.00 m"
  expect screen_after(sample_app(), each("n", "nnp", "nnnnnn", "ppppp", "jjjp")).contains(first)
  expect screen_after(sample_app(), "jjjn").contains("A 92.00 to B 104.00")
}

test "each stretch shows its own run of waste" {
  app = app_of(
    "from,to,rock\n0,30,Skarn",
    "from,to,cu\n0,4,2\n4,5,0\n5,9,2\n9,15,0\n15,20,2\n20,22.5,0\n22.5,30,2",
    "from,to,recovered\n0,30,30",
  )
  expect screen_after(app, "n").contains("#1, waste run 1.00 m")
  expect screen_after(app, "nn").contains("#2, waste run 2.50 m")
}

test "finer assays don't hide lost core" {
  grades = each("from,to,cu\n0,12,2", even_rows("cu", 12, 100, "2"))
  app = app_of("from,to,rock\n0,12,Skarn", grades, even_rows("recovered", 2, 600, "4.4"))
  expect screen_after(app, "").contains("0 stretches")
  screen = screen_after(app, "w3.2\rn")
  expect screen.contains("1 stretch ") and screen.contains("#1 8.80 m 2.000%")
  expect screen.contains("A 0.00 to B 12.00  12.00 m blends to 2.000% Cu  #1, waste run 3.20 m")
}

test "a drill run's loss counts once, and not against a stretch that only meets its end" {
  app = app_of(
    "from,to,rock\n0,12,Skarn",
    even_rows("cu", 12, 100, "2"),
    "from,to,recovered\n0,3,3\n3,9,0.6\n9,12,3",
  )
  expect screen_after(app, "").contains("0 stretches")
  for (keys, count, summary) in [
    ("l3\rn", "2 stretches", "A 0.00 to B 3.00  3.00 m blends to 2.000% Cu  #1, waste run 0.00 m"),
    (
      "l3\rnn",
      "2 stretches",
      "A 9.00 to B 12.00  3.00 m blends to 2.000% Cu  #2, waste run 0.00 m",
    ),
    (
      "w5.4\rn",
      "1 stretch ",
      "A 0.00 to B 12.00  12.00 m blends to 2.000% Cu  #1, waste run 5.40 m",
    ),
  ] {
    screen = screen_after(app, keys)
    expect screen.contains(count) and screen.contains(summary)
  }
}

test "a run of waste is the poor core and the whole loss of the drill runs that it touches" {
  app = app_of(
    "from,to,rock\n0,10,Skarn",
    "from,to,cu\n0,2,2\n2,4,2\n4,6,0.1\n6,8,2\n8,10,2",
    "from,to,recovered\n0,5,4\n5,10,4.5",
  )
  expect screen_after(app, "").contains("0 stretches")
  screen = screen_after(app, "w3.2\rn")
  expect screen.contains("1 stretch ") and screen.contains("#1 8.50 m 1.620%")
  expect screen.contains("A 0.00 to B 10.00  10.00 m blends to 1.620% Cu  #1, waste run 3.20 m")
}

test "n does nothing when there's no stretch" {
  expect screen_after(small_app(), "n") == screen_after(small_app(), "")
  expect screen_after(small_app(), "").contains("0 stretches")
}

test "a cursor can be typed, to the centimeter" {
  screen = screen_after(small_app(), "a3.99\rb4.02 m\r")
  expect screen.contains("A 3.99 to B 4.02  0.03 m blends to 0.466% Cu")
  expect screen_after(small_app(), "b{up}{up}\r").contains("A 0.00 to B 11.98")
}

test "typing the criteria finds the stretches again" {
  expect screen_after(small_app(), "l3\r").contains("#1 4.00 m 1.050%")
  expect screen_after(small_app(), "l3\rw1.99\r").contains("0 stretches")
  screen = screen_after(small_app(), "l1\rg1.5%\r")
  expect screen.contains("1 stretch with grade ≥ 1.500%") and screen.contains("#1 1.00 m 2.000%")
}

test "the arrows show their effect at once, and Escape undoes it" {
  stepped = "l{down.repeat(3)}"
  expect screen_after(small_app(), stepped).contains("#1 4.00 m 1.050%")
  expect screen_after(small_app(), "{stepped}\r") == screen_after(small_app(), "l3\r")
  expect screen_after(small_app(), "{stepped}\x1b") == screen_after(small_app(), "")
  expect screen_after(small_app(), "w{down.repeat(9)}").contains("waste run ≤ 0.00 m")
}

test "Escape leaves the same cursor active" {
  var state = Screen.new(small_app()), session = ui.Session.new((80, 24))
  session.send_keys("b{up.repeat(each(0, 2))}\x1b", uses_alt: false)
  _ = session.render((edit provider) => with ui.View = edit provider { state.show() })
  expect state.app.cursors == small_app().cursors
}

test "a value that's refused changes nothing, and the prompt stays open" {
  screen = screen_after(small_app(), "a" + each("12.01", "-1", "1.005", "q") + "\r")
  expect screen.contains("enter 0.00 m to 12.00 m") and screen.contains("A 0.00 to B 12.00")
  expect screen_after(small_app(), "g0.0001\r").contains("enter 0.000% to 100.000%")
}

test "another hole opens whole, with the same criteria" {
  screen = screen_after(sample_app(), "g0.6\rn++" + each("]", "["))
  expect screen.starts_with("DH-02 (2 of 2)  0.00–120.00 m  1 row = 10.00 m")
  expect screen.contains("grade ≥ 0.600%") and screen.contains("A 0.00 to B 120.00")
  expect screen_after(sample_app(), "]]") == screen_after(sample_app(), "")
}

test "holes are told apart under the headings that exports use" {
  app = app_of(
    "BHID,from,to,rock\nA,0,12,Skarn",
    "Hole_ID,from,to,cu\nB,0,12,2",
    "dhid,from,to,recovered\nC,0,12,12",
  )
  for at, name in ["A", "B", "C"] {
    screen = screen_after(app, "]".repeat(at))
    expect screen.starts_with("{name} ({at + 1} of 3)") and screen.contains("0 stretches")
  }
}

test "one hole is lined up, though each file has its own heading for it" {
  grades = each("Hole_ID,from,to,cu\nA,0,12,2", "Hole_ID,hole,from,to,cu\n17,A,0,12,2")
  app = app_of("BHID,from,to,rock\nA,0,12,Skarn", grades, "dhid,from,to,recovered\nA,0,12,12")
  screen = screen_after(app, "")
  expect screen.starts_with("A  0.00–12.00 m") and screen.contains("1 stretch ")
}

test "with one hole, the hole keys change nothing" {
  expect screen_after(small_app(), "jj+]") == screen_after(small_app(), "jj+")
}

test "the help fits on the screen, and takes the keys until it's closed" {
  screen = screen_after(small_app(), "?")
  expect screen.contains("Page Down, Home, End)") and screen.contains("several that share a row")
  expect screen_after(small_app(), "?jj" + each("?", "q", "\x1b")) == screen_after(small_app(), "")
}

test "the help gives the composite's keys and its mark" {
  (keys, rows) = each(("", 24), (page_down, 16))
  screen =
    screen_after(small_app(), "?", (80, rows)) + screen_after(small_app(), "?{keys}", (80, rows))
  for text in ["c  x  ", "or remove it", "Enter shows, Esc closes", "save the list", "Depth ●"] {
    expect screen.contains(text)
  }
}

test "whatever is pressed, at any size, the cursor stays in view and in the hole" {
  var keys: List<Text> = [
    up,
    down,
    left,
    right,
    home,
    page_down,
    "\x1b[F",
    "\x1b[5~",
    "\x1b",
    "\r",
    "\r",
  ]
  for key in "\t +-+fznp[]abglwccvx?01.5".chars { keys.push("{key}") }
  var rng = random.new(each(0..4)), session = ui.Session.new((80, 24))
  var state = Screen.new(if rng.below(2) == 0 { sample_app() } else { small_app() })
  for _ in 0..1500 {
    if rng.below(20) == 0 { session.resize((80 + rng.below(60), 16 + rng.below(30))) }
    session.send_keys(keys[rng.below(keys.size)], uses_alt: false)
    _ = session.render((edit provider) => with ui.View = edit provider { state.show() })
    expect state.app.hole().span.contains(state.app.cursors.span())
    expect 0 <= state.app.viewport.row_of(state.app.cursors.depth()) < state.app.viewport.rows
  }
}
