// These tests run the real main on a fake terminal. Time is simulated, so waiting takes no time.
import random { Rng }
import sockets { FakeSignals }
import system { FakeDisk, FakeEnv, FakeLog, FakeStdin, FakeStdout }
import tasks
import unix { FakeTerminal }
import ./fixtures { sample_grades, sample_recovery, sample_rocks, two_picks }
import ./model { one_of }
import ./viewer { Viewer, between }

fn disk_with_tables() -> FakeDisk {
  var disk = FakeDisk.new()
  disk.files["rocks.csv"] = copy "from,to,rock\n0,12,Skarn\n".bytes
  disk.files["grades.csv"] = copy "from,to,cu\n0,4,0.1\n4,12,1.5\n".bytes
  disk.files["recovery.csv"] = copy "from,to,recovered\n0,6,6\n6,12,5.4\n".bytes
  disk
}

with Env = FakeEnv { vars: Map(), arguments: ["rocks.csv", "grades.csv", "recovery.csv"] },
  Fs, Disk, FileInfo, FileControl = disk_with_tables(),
  Log = FakeLog.new(),
  Signals = FakeSignals.new(),
  Stdin = FakeStdin { input: [], stays_open: true },
  Stdout, Console = FakeStdout.new(),
  Terminal = FakeTerminal.new()

test "q quits, and the terminal is put back" {
  // If the q were lost, the program would rightly keep running.
  run_as_written()
  Stdin.after(2s, "q")
  expect main() == 0 and Terminal.mode is :normal
  expect Stdout.out.contains("0.00–12.00 m")
}

test "Ctrl-C isn't a success" {
  run_as_written()
  Stdin.after(1s, "\x03")
  expect main() == 130
}

test "the terminal is put back after SIGTERM" {
  run_as_written()  // If the signal were lost, the program would rightly keep running.
  Signals.after(1s, :term)
  _ = main()
  expect Terminal.mode is :normal and Signals.exit_signal == :term
}

test "it says so if there's no terminal" {
  Terminal.attached = false
  expect main() == 1 and Log.lines.any(line => line.contains("can't use the terminal"))
}

test "a bad table is named with its line, before the screen opens" {
  run_as_written()
  Fs.files["grades.csv"] = copy "from,to,cu\n0,4,0.1\n3,12,1.5\n".bytes
  expect main() == 1 and Stdout.out.is_empty()
  expect Log.lines == ["striplog: grades.csv: line 3: its depths overlap those on line 2"]
}

test "a file in another encoding is refused with its line" {
  run_as_written()

  // This is how a spreadsheet on Windows saves Pórfido.
  Fs.files["rocks.csv"] = concat(["from,to,rock\r\n0,4,Skarn\r\n4,12,P", [u8(0xf3)], "rfido\r\n"])
  expect main() == 1
  expect Log.lines == ["striplog: rocks.csv: line 3: it isn't UTF-8, so save the file as CSV UTF-8"]
}

test "a file that's missing is named" {
  run_as_written()
  _ = Fs.files.swap_remove("recovery.csv")
  expect main() == 1 and Log.lines == ["striplog: recovery.csv: no such file or folder"]
}

test "the criteria can be given as options" {
  run_as_written()
  Env.arguments += ["--grade", "1.5", "--min-length", "7.4", "--max-waste", "0.6"]
  Stdin.after(1s, "q")
  expect main() == 0 and Stdout.out.contains("#1 7.40 m 1.500%")
  expect Stdout.out.contains("1 stretch with grade ≥ 1.500%, length ≥ 7.40 m, waste run ≤ 0.60 m")
}

test "a criterion that's out of range is refused" {
  run_as_written()
  Env.arguments.push(each("--grade=101", "--grade=0.0001", "--min-length=-1", "--max-waste=0.001"))
  expect main() == 2
}

test "the mass of a meter can be given as an option" {
  run_as_written()
  (option, mass) = each(("8.55", "97.4"), ("0.01", "0.1"), ("100", "1140.0"))
  Env.arguments += ["--kg-per-m", option]
  Stdin.after(1s, "c")
  Stdin.after(2s, "\x03")
  expect main() == 130
  expect Stdout.out.contains("Composite: 1 pick, 11.40 m sampled, 1.008% Cu, {mass} kg")
}

test "a mass that's out of range is refused" {
  run_as_written()
  Env.arguments.push("--kg-per-m=" + each("0", "-1", "100.01", "4.255", "heavy"))
  expect main() == 2
}

test "a list of picks is loaded, with the figures of today's tables" {
  run_as_written()
  Fs.files["old.csv"] = copy "from,to,kg\n5,6,999\n4,5,\n".bytes
  Env.arguments += ["--picks", "old.csv"]
  Stdin.after(1s, "q")
  expect main() == 0 and Stdout.out.contains("Composite: 1 pick, 2.00 m sampled, 1.500% Cu, 8.4 kg")
}

test "a bad list is refused like a bad table" {
  run_as_written()
  Fs.files["old.csv"] = copy "from,to\n5,6\n4,5.01\n".bytes
  (name, reason) = each(
    ("gone.csv", "no such file or folder"),
    ("old.csv", "line 3: its depths overlap those on line 2"),
    ("grades.csv", "a list of picks can't have a column headed \"cu\""),
  )
  Env.arguments += ["--picks", name]
  expect main() == 1 and Stdout.out.is_empty() and Log.lines == ["striplog: {name}: {reason}"]
}

test "Ctrl-C quits at once, though picks are unsaved" {
  run_as_written()
  Stdin.after(1s, each("c", "cq", "cv", "cs"))
  Stdin.after(2s, "\x03")
  expect main() == 130 and not Fs.files.has("picks.csv")
}

test "a bag length cuts the list that's saved" {
  run_as_written()
  Fs.files["rocks.csv"] = copy "from,to,rock\n0,6,Skarn\n".bytes
  Fs.files["grades.csv"] = copy "from,to,cu\n0,3,1\n3,6,2\n".bytes
  Fs.files["recovery.csv"] = copy "from,to,recovered\n0,6,6\n".bytes
  Env.arguments += ["--bag-length", "2.5", "--kg-per-m", "10"]
  Stdin.after(1s, "cs\r")
  Stdin.after(2s, "q")
  expect main() == 0
  expect io.read_text("picks.csv") == """
    from,to,sampled_m,cu_pct,kg
    0.00,2.00,2.00,1.000,20.0
    2.00,4.00,2.00,1.500,20.0
    4.00,6.00,2.00,2.000,20.0

    """
}

test "a bag length that's out of range is refused by name" {
  run_as_written()
  Env.arguments += ["--bag-length", each("0", "0.09", "100.01", "2.505", "-1", "long", "")]
  expect main() == 2 and Log.lines[0].contains("--bag-length")
}

test "a bag length may be from 0.1 to 100" {
  run_as_written()
  Env.arguments += ["--bag-length", each("0.1", "100")]
  Stdin.after(1s, "q")
  expect main() == 0
}

fn write_tables(rocks: Str, grades: Str, recovery: Str) {
  io.save("rocks.csv", rocks)
  io.save("grades.csv", grades)
  io.save("recovery.csv", recovery)
}

fn write_sample() { write_tables(sample_rocks, sample_grades, sample_recovery) }

// Loads the files as main does, but needs no terminal, so that several runs can be open at once.
fn start_run(options: [Text] = []) -> Viewer {
  Env.arguments = ["rocks.csv", "grades.csv", "recovery.csv"] + options
  Viewer.of(load_screen(cli.read<Options>("striplog")), (80, 24))
}

test "a list that was written by hand can be saved over, and so can each name in turn" {
  run_as_written()
  write_sample()
  io.save("picks.csv", "\u{feff}hole,from,to\r\nDH-01,26,48\r\n")
  var run = start_run(["--picks", "picks.csv"])
  expect run.text_after("s\r").contains("Saved 1 pick to picks.csv")
  expect run.text_after("sb.csv\r").contains("Saved 1 pick to b.csv")
  expect run.text_after("]ncspicks.csv\r").contains("Saved 2 picks to picks.csv")
  expect run.text_after("sb.csv\r").contains("Saved 2 picks to b.csv")
  for name in ["picks.csv", "b.csv"] {
    expect start_run(["--picks", name]).text_after("").contains(two_picks)
  }
}

test "a list that was loaded can be replaced, even if it has since been removed" {
  run_as_written()
  write_sample()
  io.save("old.csv", "BHID;From;To\n")
  var run = start_run(["--picks", "old.csv"])
  if each(true, false) { io.remove("old.csv") }
  expect run.text_after("ncs\r").contains("Saved 1 pick to old.csv")
  expect io.read_text("old.csv")
    == "hole,from,to,sampled_m,cu_pct,kg\nDH-01,26.00,48.00,19.67,1.228,82.6\n"
}

const has_changed = "Not saved: the file has changed, so save under another name"

test "a save doesn't wipe a pick that another run saved" {
  run_as_written()
  write_sample()
  _ = start_run().text_after("nc]ncs\r")
  var first = start_run(["--picks", "picks.csv"]), second = start_run(["--picks", "picks.csv"])
  three_picks = """
    hole,from,to,sampled_m,cu_pct,kg
    DH-01,26.00,48.00,19.67,1.228,82.6
    DH-01,92.00,104.00,11.85,0.576,49.7
    DH-02,40.00,64.00,22.12,0.852,92.9

    """

  expect first.text_after("nncs\r").contains("Saved 3 picks to picks.csv")
  expect io.read_text("picks.csv") == three_picks
  for _ in 0..2 {
    screen = second.text_after("s\r")
    expect io.read_text("picks.csv") == three_picks
    expect screen.contains("{has_changed} (picks.csv)")
  }

  expect first.text_after("s\r").contains("Saved 3 picks to picks.csv")
  expect io.read_text("picks.csv") == three_picks
}

test "a note at the end of a row stays, and the picks can be saved under another name" {
  run_as_written()
  write_sample()
  var run = start_run()
  _ = run.press("ncs\r")
  noted = io.read_text("picks.csv").replace("82.6", "82.6,send to lab B")
  io.save("picks.csv", noted)

  screen = run.text_after("]ncs\r")
  expect io.read_text("picks.csv") == noted
  expect screen.contains(has_changed) and screen.contains(two_picks) and not run.quits_at_once()
  expect run.text_after("sother.csv\r").contains("Saved 2 picks to other.csv")
  expect run.quits_at_once()
}

test "a changed list isn't replaced until it's put back or deleted" {
  run_as_written()
  write_sample()
  var run = start_run()
  _ = run.press("ncs\r")
  saved = io.read_text("picks.csv")
  changed = each(
    saved.replace("kg", "kg,kg").replace("82.6", "82.6,79.3"),
    saved.replace("82.6", "79.3"),
    saved + "Check before cutting\n",
    Text(""),
  )
  io.save("picks.csv", changed)

  screen = run.text_after("s\r")
  expect io.read_text("picks.csv") == changed and screen.contains(has_changed)

  if each(true, false) { io.save("picks.csv", saved) } else { io.remove("picks.csv") }
  expect run.text_after("s\r").contains("Saved 1 pick to picks.csv")
  expect io.read_text("picks.csv") == saved
}

test "a hole column that was added to a list with none stays" {
  run_as_written()
  write_tables("from,to,rock\n0,12,A", "from,to,cu\n0,12,1", "from,to,recovered\n0,12,12")
  var run = start_run()
  _ = run.press("cs\r")
  named = io.read_text("picks.csv").replace("kg", "kg,hole").replace("50.4", "50.4,DH-07")
  io.save("picks.csv", named)

  screen = run.text_after("s\r")
  expect io.read_text("picks.csv") == named and screen.contains(has_changed)
}

// `seen` has what was on the disk when the run last loaded or saved each name.
data Run { viewer: Viewer, seen: Map<Text, List<u8>> = Map() }

type Step = save | reopen | change | put_back | remove

// Some changes leave a good list, and even one with the same picks, the same size or both.
fn changed_somehow(edit rng: Rng, contents: [u8]) -> List<u8> {
  at = rng.below(contents.size + 1)
  typed: List<u8> = [one_of(edit rng, "07,K \n".bytes + [0xf3])]
  one_of(edit rng, [
    concat([contents[..at], typed, contents[at..]]),
    concat([contents[..at], typed, contents[min(at + 1, contents.size)..]]),
    concat([contents, typed]),
    concat([contents[..at]]),
    concat(["\u{feff}", contents]),
    contents.replace("\n", "\r\n"),
    contents.upper_ascii(),
  ])
}

// Picks a meter, saves, and checks the screen and every file.
fn Run.check_save(edit self, name: Str, depth: Int) {
  var files = copy Fs.files
  is_unchanged = not files.has(name) or files.get(name) == @seen.get(name)
  screen = @viewer.text_after(between(depth, depth + 1) + "cs{name}\r")
  if is_unchanged {
    expect screen.contains("Saved ")
    files[name] = io.read("./{name}")
    @seen[name] = files[name]
  } else {
    expect screen.contains(
      if @seen.has(name) { has_changed } else { "Not saved: that file exists" }
    )
  }

  expect Fs.files == files
}

test "whatever runs and editors do, a save replaces just the bytes that its run last saw" (
  seed: u32,
) {
  run_as_written()
  var rng = random.new(seed), versions = List<List<u8>>()
  var runs: List<Run> = [Run { viewer: start_run() }, Run { viewer: start_run() }]
  for _ in 0..60 {
    name = one_of<Text>(edit rng, ["a.csv", "b.csv"])
    edit run = runs[rng.below(runs.size)]
    contents = copy Fs.files.get(name) else {
      run.check_save(name, rng.below(12))
      continue
    }

    versions.push(contents)
    match one_of(edit rng, Step.all[..] + [Step.save, :save, :reopen]) {
      :save => run.check_save(name, rng.below(12))
      :reopen => {
        viewer = start_run(["--picks", name]) catch Problem(_) { continue }
        run = Run { viewer, seen: Map.of_pairs([(name, contents)]) }
      }
      :change => io.save("./{name}", changed_somehow(edit rng, contents))
      :put_back => io.save("./{name}", one_of(edit rng, versions.last_items(6)))
      :remove => io.remove("./{name}")
    }
  }
}

// Opens the list, adds a meter, and waits for the others to have done so too before it saves.
fn saves_a_meter(depth: Int) -> Bool {
  var run = start_run(["--picks", "picks.csv"])
  _ = run.press(between(depth, depth + 1) + "c")
  _ = tasks.sleep(1h)
  screen = run.text_after("s\r")
  expect screen.contains("Saved 1 pick to picks.csv") or screen.contains(has_changed)
  screen.contains("Saved")
}

test "of three runs that save one list at the same time, just one replaces it" {
  io.save("picks.csv", "from,to\n")
  (first, second, third) = simulate(
    only: [],
    () => tasks.all(() => saves_a_meter(0), () => saves_a_meter(1), () => saves_a_meter(2)),
  )
  saved = [first, second, third]
  expect saved.count(is_saved => is_saved) == 1
  depth = saved.find(true) else panic("one of them saved")
  expect io.read_text("picks.csv")
    == "from,to,sampled_m,cu_pct,kg\n{depth}.00,{depth + 1}.00,1.00,0.100,4.2\n"
}

test "a list that has a heading twice is refused" {
  run_as_written()
  write_sample()
  (headings, name) = each(("sampled_m,cu_pct,kg,kg", "kg"), ("cu_pct,Cu_pct", "cu_pct"))
  io.save("picks.csv", "hole,from,to,{headings}\n")
  Env.arguments += ["--picks", "picks.csv"]
  Stdin.after(1s, "q")
  expect main() == 1 and Stdout.out.is_empty()
  expect Log.lines == ["striplog: picks.csv: the header has more than one {name} column"]
}

// The assays are 0.6% over 0-3 and 6-12, and 0% over 3-6. The names are those of the rocks and the
// recovery, of the two rich assays, and of the poor one.
fn write_hole_spelled(logged: Str, rich: Str, poor: Str) {
  write_tables(
    "hole,from,to,rock\n{logged},0,12,X",
    "hole,from,to,cu\n{rich},0,3,0.6\n{poor},3,6,0\n{rich},6,12,0.6",
    "hole,from,to,recovered\n{logged},0,12,12",
  )
}

test "hole names that differ only in letter case are refused, with a place for each" {
  run_as_written()
  (rich, line) = each(("DH-01", 3), ("dh-01", 2))
  write_hole_spelled("DH-01", rich, "dh-01")
  Stdin.after(1s, "q")
  expect main() == 1 and Stdout.out.is_empty()
  expect Log.lines == [
    "striplog: the hole names \"DH-01\" (rocks.csv, line 2) and \"dh-01\" (grades.csv, line {line}) differ only in letter case",
  ]
}

test "a hole that's spelled one way is shown and saved that way" {
  run_as_written()
  name = each("DH-01", "dh-01")
  write_hole_spelled(name, name, name)
  var run = start_run()
  screen = run.text_after("")
  expect screen.starts_with("{name}  0.00–12.00 m") and screen.contains("blends to 0.450%")
  expect screen.contains("1 stretch with")
  _ = run.press("ncs\r")
  expect io.read_text("picks.csv").lines()[1..] == ["{name},6.00,12.00,6.00,0.600,25.2"]
}

test "any other slip in a name makes another hole" {
  run_as_written()
  write_hole_spelled("DH-01", "DH-01", "DH01")
  var run = start_run()
  expect run.text_after("").starts_with("DH-01 (1 of 2)")
  expect run.text_after("]").starts_with("DH01 (2 of 2)")
}
