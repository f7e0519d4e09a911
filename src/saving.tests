// Saving from one run. What happens once somebody else has changed the list is in
// changed_lists.tests.
import file_details
import system { FakeDisk }
import ./fixtures { holes_from, sample_holes, two_picks }
import ./units { Meters }
import ./viewer { Viewer, down, escape }

const header = "hole,from,to,sampled_m,cu_pct,kg\n"
const first_row = "DH-01,26.00,48.00,19.67,1.228,82.6\n"
const second_row = "DH-02,40.00,64.00,22.12,0.852,92.9\n"
const grades = "hole,from,to,cu\nDH-01,0,1,2\n"

fn disk_with_grades() -> FakeDisk {
  var disk = FakeDisk.new()
  disk.files["grades.csv"] = copy grades.bytes
  disk
}

with Fs, Disk, FileInfo, FileControl = disk_with_grades()

test "s offers picks.csv, and Enter saves the list there" {
  run_as_written()
  var viewer = Viewer.new(sample_holes())
  expect viewer.text_after(each("nc]nc", "]nc[nc", "nc]ncv") + "s")
    .contains("Save the list as picks.csv")
  screen = viewer.text_after("\r")
  expect screen.contains("Saved 2 picks to picks.csv") and screen.contains(two_picks)
  expect io.read_text("picks.csv") == header + first_row + second_row
  expect not viewer.text_after("j").contains("Saved")
}

test "Escape cancels, and the letters of a name aren't commands" {
  var viewer = Viewer.new(sample_holes())
  before = viewer.text_after("nc")
  expect viewer.text_after("sxq]v{escape}") == before and not viewer.has_quit()
  expect Fs.files.keys() == ["grades.csv"]
}

test "the help, the name and the warning each go back to the page as it was" {
  var viewer = Viewer.new(sample_holes())
  before = viewer.press("nc]ncvj")
  expect before.text().contains("> DH-02")
  for keys in ["?{escape}", "?q", "sx{escape}", "qx"] {
    expect viewer.press(keys).runs() == before.runs()
  }

  expect Fs.files.keys() == ["grades.csv"] and not viewer.has_quit()
  expect viewer.text_after("kx").contains("Composite: 1 pick, 22.12 m sampled, 0.852% Cu, 92.9 kg")
}

test "a name that's half typed outlasts a small terminal, and a warning there" {
  run_as_written()
  var viewer = Viewer.new(sample_holes())
  _ = viewer.press("ncstri")
  viewer.resize((79, 24))
  expect viewer.text_after("").contains("needs 80 columns")
  is_warned = each(false, true)
  if is_warned { _ = viewer.press("q") }

  viewer.resize((80, 24))
  expect viewer.text_after("").contains("unsaved picks") == is_warned
  expect viewer.text_after(if is_warned { "x" } else { "" }).contains("Save the list as tri ")
  expect viewer.text_after("al.csv\r").contains("Saved 1 pick to trial.csv")
}

test "spaces around a name are dropped, and spaces alone take the name that's offered" {
  run_as_written()
  var viewer = Viewer.new(sample_holes())
  expect viewer.text_after("ncs  b.csv  \r").lines().last() == "Saved 1 pick to b.csv"
  expect viewer.text_after("s   \r").lines().last() == "Saved 1 pick to b.csv"
  expect Fs.files.keys().sorted() == ["b.csv", "grades.csv"]
}

test "the last name is offered, and any that this run saved can be replaced" {
  run_as_written()
  io.make_folders("shed")
  var viewer = Viewer.new(sample_holes())
  expect viewer.text_after("s\rncsshed/trial 2.csv\rs")
    .contains("Save the list as shed/trial 2.csv")
  expect io.read_text("picks.csv") == header
    and io.read_text("shed/trial 2.csv") == header + first_row
  expect viewer.text_after("{escape}]ncspicks.csv\r").contains("Saved 2 picks to picks.csv")
  expect io.read_text("picks.csv") == header + first_row + second_row
}

test "a save that's refused says why, and changes no file and no pick" {
  run_as_written()
  var viewer = Viewer.new(sample_holes())
  _ = viewer.press("smine.csv\rnc]nc")
  io.save("picks.csv", header)
  file_details.make_symlink("grades.csv", "link.csv")
  files = copy Fs.files

  taken = "that file exists, and this run didn't load or save it"
  (name, reason) = each(
    ("grades.csv", taken),
    ("picks.csv", taken),
    ("./mine.csv", taken),
    ("link.csv", taken),
    ("nowhere/picks.csv", "there's no such folder"),
  )

  // Trying once doesn't make the name this run's own.
  for _ in 0..2 {
    screen = viewer.text_after("s{name}\r")
    expect screen.contains("Not saved: {reason} ({name})") and screen.contains(two_picks)
  }

  expect Fs.files == files and viewer.text_after("s").contains("Save the list as mine.csv")
  _ = viewer.press(escape)
  expect not viewer.quits_at_once()
}

test "a full disk leaves the old list" {
  run_as_written()
  var viewer = Viewer.new(sample_holes())
  _ = viewer.press("ncs\r]nc")
  files = copy Fs.files
  Fs.free_bytes = 40
  screen = viewer.text_after(each("s\r", "snew.csv\r"))
  expect screen.contains("Not saved: the disk is full") and Fs.files == files
}

test "after a power cut at any point, a list is whole, and it's the new one if the screen said so" {
  run_as_written()
  var viewer = Viewer.new(sample_holes())
  is_replacing = each(true, false)
  _ = viewer.press(if is_replacing { "ncs\r]nc" } else { "nc]nc" })
  before = copy Fs.files.get("picks.csv")

  Disk.power_loss_after = each(0..10)
  is_saved = viewer.text_after("s\r").contains("Saved 2 picks")
  Disk.restart(each(0..5))
  after = Fs.files.get("picks.csv")
  expect after == (header + first_row + second_row).bytes or after == before and not is_saved
}

test "q warns just when the picks differ from those last saved" {
  run_as_written()
  var viewer = Viewer.new(sample_holes())
  (keys, quits) = each(
    ("", true),
    ("ncx", true),
    ("nc]nc", false),
    ("nc]ncv", false),
    ("nc]ncs{escape}", false),
    ("nc]ncs\r", true),
    ("nc]ncs\rxc", true),
    ("nc]ncs\rx", false),
    ("ncs\rx", false),
    ("ncs\r]ncsother.csv\rx", false),
  )
  _ = viewer.press(keys)
  expect viewer.quits_at_once() == quits
}

test "a second q quits, even on a screen that's too small" {
  var viewer = Viewer.new(sample_holes())
  _ = viewer.press("nc")
  viewer.resize(each((80, 16), (79, 15)))
  expect viewer.text_after("q").contains("unsaved picks") and not viewer.has_quit()
  _ = viewer.press("q")
  expect viewer.has_quit()
}

test "any other key only dismisses the warning" {
  var viewer = Viewer.new(sample_holes())
  before = viewer.text_after("nc" + each("", "v"))
  key = each("x", "s", "]", "?", "Q", "\r", "\t", escape, down, "\x11")
  expect viewer.text_after("q{key}") == before and not viewer.quits_at_once()
}

const two_bags = "DH-01,26.00,37.00,9.81,1.134,41.2\nDH-01,37.00,48.00,9.86,1.322,41.4\n"

test "with a bag length, a save lists the bags and gives both counts" {
  run_as_written()
  var viewer = Viewer.new(sample_holes(), bag_length: 12)
  expect viewer.text_after(each("nc]nc", "]nc[nc", "nc]ncv", "ncs\r]nc")).contains(two_picks)
  expect viewer.text_after("s\r").contains("Saved 2 picks in 4 bags to picks.csv")
  expect viewer.quits_at_once()
  expect io.read_text("picks.csv")
    == header
      + two_bags
      + "DH-02,40.00,52.00,10.84,1.005,45.5\nDH-02,52.00,64.00,11.28,0.704,47.3\n"
}

test "a pick is saved in the fewest bags that fit" {
  run_as_written()
  five_bags = """
    DH-01,26.00,30.40,3.95,1.004,16.5
    DH-01,30.40,34.80,4.04,1.038,16.9
    DH-01,34.80,39.20,3.69,1.461,15.4
    DH-01,39.20,43.60,3.81,1.433,16.0
    DH-01,43.60,48.00,4.18,1.231,17.5

    """
  (centimeters, count, rows) =
    each((500, "5 bags", five_bags), (2200, "1 bag", first_row), (2199, "2 bags", two_bags))
  var viewer = Viewer.new(sample_holes(), bag_length: Meters.units(centimeters))
  expect viewer.text_after("ncs\r").contains("Saved 1 pick in {count} to picks.csv")
  expect io.read_text("picks.csv") == header + rows
}

test "no picks make no bags" {
  run_as_written()
  var viewer = Viewer.new(sample_holes(), bag_length: 5)
  expect viewer.text_after("s\r").contains("Saved 0 picks in 0 bags to picks.csv")
  expect io.read_text("picks.csv") == header
}

test "a bag length changes nothing in the strips or on the page, even after a save" {
  run_as_written()
  var plain = Viewer.new(sample_holes()), bagged = Viewer.new(sample_holes(), bag_length: 5)
  for keys in ["", "nc", "]nc", "v", "\r"] {
    expect bagged.text_after(keys) == plain.text_after(keys)
  }

  expect bagged.text_after("s\r").contains("Saved 2 picks in 10 bags")
  for keys in ["z", "v", "x", "\r"] { expect bagged.text_after(keys) == plain.text_after(keys) }
}

test "core with no grade, rock type or hole name is worded alike everywhere, and saved" {
  run_as_written()
  holes = holes_from("from,to,rock\n0,4,A", "from,to,cu\n0,10,", "from,to,recovered\n0,8,6")
  var viewer = Viewer.new(holes, bag_length: 5)
  strips = viewer.text_after("c")
  expect strips.contains("10.00 m blends to no grade")
  expect strips.contains("4.00 m A, 6.00 m rock not logged")
  expect viewer.lines_after("v")[2..9] == [
    "From m To m Sampled m Cu % kg",
    "> 0.00 10.00 0.00 no grade 0.0",
    "",
    "Rock types, by drilled length",
    "4.00 m A",
    "6.00 m rock not logged",
    "",
  ]

  expect viewer.text_after("s\r").contains("Saved 1 pick in 2 bags to picks.csv")
  expect io.read_text("picks.csv") == """
    from,to,sampled_m,cu_pct,kg
    0.00,5.00,0.00,,0.0
    5.00,10.00,0.00,,0.0

    """
}
