// These tests run the real main on a fake terminal. Time is simulated, so waiting takes no time.
import sockets { FakeSignals }
import system { FakeDisk, FakeEnv, FakeLog, FakeStdin, FakeStdout }
import unix { FakeTerminal }
import ./fixtures { sample_grades, sample_recovery, sample_rocks }
import ./viewer { Viewer }

// One hole of 12 m, which has no name.
pub fn disk_with_tables() -> FakeDisk {
  var disk = FakeDisk.new()
  disk.files["rocks.csv"] = copy "from,to,rock\n0,12,Skarn\n".bytes
  disk.files["grades.csv"] = copy "from,to,cu\n0,4,0.1\n4,12,1.5\n".bytes
  disk.files["recovery.csv"] = copy "from,to,recovered\n0,6,6\n6,12,5.4\n".bytes
  disk
}

with Env = FakeEnv { vars: Map(), arguments: ["rocks.csv", "grades.csv", "recovery.csv"] },
  Fs, Disk, FileInfo, FileControl = disk_with_tables(),
  Log = FakeLog.new(),
  Signals = FakeSignals.new(),
  Stdin = FakeStdin { input: [], stays_open: true },
  Stdout, Console = FakeStdout.new(),
  Terminal = FakeTerminal.new()

test "q quits, and the terminal is put back" {
  // If the q were lost, the program would rightly keep running.
  run_as_written()
  Stdin.after(2s, "q")
  expect main() == 0 and Terminal.mode is :normal
  expect Stdout.out.contains("0.00–12.00 m")
}

test "Ctrl-C isn't a success" {
  run_as_written()
  Stdin.after(1s, "\x03")
  expect main() == 130
}

test "the terminal is put back after SIGTERM" {
  run_as_written()  // If the signal were lost, the program would rightly keep running.
  Signals.after(1s, :term)
  _ = main()
  expect Terminal.mode is :normal and Signals.exit_signal == :term
}

test "it says so if there's no terminal" {
  Terminal.attached = false
  expect main() == 1 and Log.lines.any(line => line.contains("can't use the terminal"))
}

test "a bad table is named with its line, before the screen opens" {
  run_as_written()
  Fs.files["grades.csv"] = copy "from,to,cu\n0,4,0.1\n3,12,1.5\n".bytes
  expect main() == 1 and Stdout.out.is_empty()
  expect Log.lines == ["striplog: grades.csv: line 3: its depths overlap those on line 2"]
}

test "a file in another encoding is refused with its line" {
  run_as_written()

  // This is how a spreadsheet on Windows saves Pórfido.
  Fs.files["rocks.csv"] = concat(["from,to,rock\r\n0,4,Skarn\r\n4,12,P", [u8(0xf3)], "rfido\r\n"])
  expect main() == 1
  expect Log.lines == ["striplog: rocks.csv: line 3: it isn't UTF-8, so save the file as CSV UTF-8"]
}

test "a file that's missing is named" {
  run_as_written()
  _ = Fs.files.swap_remove("recovery.csv")
  expect main() == 1 and Log.lines == ["striplog: recovery.csv: no such file or folder"]
}

test "the criteria can be given as options" {
  run_as_written()
  Env.arguments += ["--grade", "1.5", "--min-length", "7.4", "--max-waste", "0.6"]
  Stdin.after(1s, "q")
  expect main() == 0 and Stdout.out.contains("#1 7.40 m 1.500%")
  expect Stdout.out.contains("1 stretch with grade ≥ 1.500%, length ≥ 7.40 m, waste run ≤ 0.60 m")
}

test "a criterion that's out of range is refused" {
  run_as_written()
  Env.arguments.push(each("--grade=101", "--grade=0.0001", "--min-length=-1", "--max-waste=0.001"))
  expect main() == 2
}

test "the mass of a meter can be given as an option" {
  run_as_written()
  (option, mass) = each(("8.55", "97.4"), ("0.01", "0.1"), ("100", "1140.0"))
  Env.arguments += ["--kg-per-m", option]
  Stdin.after(1s, "c")
  Stdin.after(2s, "\x03")
  expect main() == 130
  expect Stdout.out.contains("Composite: 1 pick, 11.40 m sampled, 1.008% Cu, {mass} kg")
}

test "a mass that's out of range is refused" {
  run_as_written()
  Env.arguments.push("--kg-per-m=" + each("0", "-1", "100.01", "4.255", "heavy"))
  expect main() == 2
}

test "a list of picks is loaded, with the figures of today's tables" {
  run_as_written()
  Fs.files["old.csv"] = copy "from,to,kg\n5,6,999\n4,5,\n".bytes
  Env.arguments += ["--picks", "old.csv"]
  Stdin.after(1s, "q")
  expect main() == 0 and Stdout.out.contains("Composite: 1 pick, 2.00 m sampled, 1.500% Cu, 8.4 kg")
}

test "a bad list is refused like a bad table" {
  run_as_written()
  Fs.files["old.csv"] = copy "from,to\n5,6\n4,5.01\n".bytes
  (name, reason) = each(
    ("gone.csv", "no such file or folder"),
    ("old.csv", "line 3: its depths overlap those on line 2"),
    ("grades.csv", "a list of picks can't have a column headed \"cu\""),
  )
  Env.arguments += ["--picks", name]
  expect main() == 1 and Stdout.out.is_empty() and Log.lines == ["striplog: {name}: {reason}"]
}

test "Ctrl-C quits at once, though picks are unsaved" {
  run_as_written()
  Stdin.after(1s, each("c", "cq", "cv", "cs"))
  Stdin.after(2s, "\x03")
  expect main() == 130 and not Fs.files.has("picks.csv")
}

test "a bag length cuts the list that's saved" {
  run_as_written()
  Fs.files["rocks.csv"] = copy "from,to,rock\n0,6,Skarn\n".bytes
  Fs.files["grades.csv"] = copy "from,to,cu\n0,3,1\n3,6,2\n".bytes
  Fs.files["recovery.csv"] = copy "from,to,recovered\n0,6,6\n".bytes
  Env.arguments += ["--bag-length", "2.5", "--kg-per-m", "10"]
  Stdin.after(1s, "cs\r")
  Stdin.after(2s, "q")
  expect main() == 0
  expect io.read_text("picks.csv") == """
    from,to,sampled_m,cu_pct,kg
    0.00,2.00,2.00,1.000,20.0
    2.00,4.00,2.00,1.500,20.0
    4.00,6.00,2.00,2.000,20.0

    """
}

test "a bag length that's out of range is refused by name" {
  run_as_written()
  Env.arguments += ["--bag-length", each("0", "0.09", "100.01", "2.505", "-1", "long", "")]
  expect main() == 2 and Log.lines[0].contains("--bag-length")
}

test "a bag length may be from 0.1 to 100" {
  run_as_written()
  Env.arguments += ["--bag-length", each("0.1", "100")]
  Stdin.after(1s, "q")
  expect main() == 0
}

pub fn write_tables(rocks: Str, grades: Str, recovery: Str) {
  io.save("rocks.csv", rocks)
  io.save("grades.csv", grades)
  io.save("recovery.csv", recovery)
}

pub fn write_sample() { write_tables(sample_rocks, sample_grades, sample_recovery) }

// Loads the files as main does, but needs no terminal, so that several runs can be open at once.
pub fn start_run(options: [Text] = []) -> Viewer {
  Env.arguments = ["rocks.csv", "grades.csv", "recovery.csv"] + options
  Viewer.of(load_screen(cli.read<Options>("striplog")), (80, 24))
}

test "a list doesn't remember the mass of a meter" {
  run_as_written()
  write_sample()
  var first = start_run(["--kg-per-m", "8.55"])
  _ = first.press("ncs\r")
  expect first.quits_at_once()
  expect io.read_text("picks.csv").lines()[1..] == ["DH-01,26.00,48.00,19.67,1.228,168.1"]

  expect start_run(["--picks", "picks.csv"]).text_after("s\r").contains("1.228% Cu, 82.6 kg")
  expect io.read_text("picks.csv").lines()[1..] == ["DH-01,26.00,48.00,19.67,1.228,82.6"]
}

test "of two lists, only the last is loaded" {
  run_as_written()
  write_sample()
  io.save("a.csv", "hole,from,to\nDH-01,26,48\n")
  io.save("b.csv", "hole,from,to\nDH-02,40,64\n")
  var run = start_run(["--picks", "a.csv", "--picks", "b.csv"])
  expect run.text_after("").contains("Composite: 1 pick, 22.12 m sampled")
  expect run.text_after("s").contains("Save the list as b.csv")
  expect run.text_after("a.csv\r")
    .contains("Not saved: that file exists, and this run didn't load or save it (a.csv)")
}

test "a list that has a heading twice is refused" {
  run_as_written()
  write_sample()
  (headings, name) = each(("sampled_m,cu_pct,kg,kg", "kg"), ("cu_pct,Cu_pct", "cu_pct"))
  io.save("picks.csv", "hole,from,to,{headings}\n")
  Env.arguments += ["--picks", "picks.csv"]
  Stdin.after(1s, "q")
  expect main() == 1 and Stdout.out.is_empty()
  expect Log.lines == ["striplog: picks.csv: the header has more than one {name} column"]
}

// The assays are 0.6% over 0-3 and 6-12, and 0% over 3-6. The names are those of the rocks and the
// recovery, of the two rich assays, and of the poor one.
fn write_hole_spelled(logged: Str, rich: Str, poor: Str) {
  write_tables(
    "hole,from,to,rock\n{logged},0,12,X",
    "hole,from,to,cu\n{rich},0,3,0.6\n{poor},3,6,0\n{rich},6,12,0.6",
    "hole,from,to,recovered\n{logged},0,12,12",
  )
}

test "hole names that differ only in letter case are refused, with a place for each" {
  run_as_written()
  (rich, line) = each(("DH-01", 3), ("dh-01", 2))
  write_hole_spelled("DH-01", rich, "dh-01")
  Stdin.after(1s, "q")
  expect main() == 1 and Stdout.out.is_empty()
  expect Log.lines == [
    "striplog: the hole names \"DH-01\" (rocks.csv, line 2) and \"dh-01\" (grades.csv, line {line}) differ only in letter case",
  ]
}

test "a hole that's spelled one way is shown and saved that way" {
  run_as_written()
  name = each("DH-01", "dh-01")
  write_hole_spelled(name, name, name)
  var run = start_run()
  screen = run.text_after("")
  expect screen.starts_with("{name}  0.00–12.00 m") and screen.contains("blends to 0.450%")
  expect screen.contains("1 stretch with")
  _ = run.press("ncs\r")
  expect io.read_text("picks.csv").lines()[1..] == ["{name},6.00,12.00,6.00,0.600,25.2"]
}

test "any other slip in a name makes another hole" {
  run_as_written()
  write_hole_spelled("DH-01", "DH-01", "DH01")
  var run = start_run()
  expect run.text_after("").starts_with("DH-01 (1 of 2)")
  expect run.text_after("]").starts_with("DH01 (2 of 2)")
}
