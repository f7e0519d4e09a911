// A save replaces a list only if it's as this run last saw it, whatever editors and other runs do.
import io
import random { Rng }
import system { FakeEnv }
import tasks
import ./composite { Composite }
import ./fixtures { hole_of_meters, two_picks }
import ./holes { Hole }
import ./main { disk_with_tables, start_run, write_sample, write_tables }
import ./model { one_of }
import ./picks { Pick, Picks }
import ./problems { Problem }
import ./saving { ListFile, Saver }
import ./spans { Span }
import ./units
import ./viewer { Viewer, between }

with Env = FakeEnv { vars: Map(), arguments: [] },
  Fs, Disk, FileInfo, FileControl = disk_with_tables()

test "a list that was written by hand can be saved over, and so can each name in turn" {
  run_as_written()
  write_sample()
  io.save("picks.csv", "\u{feff}hole,from,to\r\nDH-01,26,48\r\n")
  var run = start_run(["--picks", "picks.csv"])
  expect run.text_after("s\r").contains("Saved 1 pick to picks.csv")
  expect run.text_after("sb.csv\r").contains("Saved 1 pick to b.csv")
  expect run.text_after("]ncspicks.csv\r").contains("Saved 2 picks to picks.csv")
  expect run.text_after("sb.csv\r").contains("Saved 2 picks to b.csv")
  for name in ["picks.csv", "b.csv"] {
    expect start_run(["--picks", name]).text_after("").contains(two_picks)
  }
}

test "a list that was loaded can be replaced, even if it has since been removed" {
  run_as_written()
  write_sample()
  io.save("old.csv", "BHID;From;To\n")
  var run = start_run(["--picks", "old.csv"])
  if each(true, false) { io.remove("old.csv") }
  expect run.text_after("ncs\r").contains("Saved 1 pick to old.csv")
  expect io.read_text("old.csv")
    == "hole,from,to,sampled_m,cu_pct,kg\nDH-01,26.00,48.00,19.67,1.228,82.6\n"
}

const has_changed = "Not saved: the file has changed, so save under another name"

test "a save doesn't wipe a pick that another run saved" {
  run_as_written()
  write_sample()
  _ = start_run().text_after("nc]ncs\r")
  var first = start_run(["--picks", "picks.csv"]), second = start_run(["--picks", "picks.csv"])
  three_picks = """
    hole,from,to,sampled_m,cu_pct,kg
    DH-01,26.00,48.00,19.67,1.228,82.6
    DH-01,92.00,104.00,11.85,0.576,49.7
    DH-02,40.00,64.00,22.12,0.852,92.9

    """

  expect first.text_after("nncs\r").contains("Saved 3 picks to picks.csv")
  expect io.read_text("picks.csv") == three_picks
  for _ in 0..2 {
    screen = second.text_after("s\r")
    expect io.read_text("picks.csv") == three_picks
    expect screen.contains("{has_changed} (picks.csv)")
  }

  expect first.text_after("s\r").contains("Saved 3 picks to picks.csv")
  expect io.read_text("picks.csv") == three_picks
}

// Saves the sample's first stretch, and changes the list in each way that a person might. Returns
// the run, what it saved and what the file now holds.
fn run_with_changed_list() -> (Viewer, Text, Text) {
  write_sample()
  var run = start_run()
  _ = run.press("ncs\r")
  saved = io.read_text("picks.csv")
  changed = each<Text>(
    saved.replace("82.6", "82.6,send to lab B"),
    saved.replace("kg", "kg,kg").replace("82.6", "82.6,79.3"),
    saved.replace("82.6", "79.3"),
    saved + "Check before cutting\n",
    "hole,from,to,note\nDH-01,26,48,tray 9 is wet\n",
    "hole,from,to,cu\nDH-01,0,1,2\n",
    "Call the shed.",
    "",
  )
  io.save("picks.csv", changed)
  (run, saved, changed)
}

test "a changed list stays, and the picks can be saved under another name" {
  run_as_written()
  var (run, _, changed) = run_with_changed_list()
  screen = run.text_after("]ncs\r")
  expect io.read_text("picks.csv") == changed
  expect screen.contains(has_changed) and screen.contains(two_picks) and not run.quits_at_once()
  expect run.text_after("sother.csv\r").contains("Saved 2 picks to other.csv")
  expect run.quits_at_once()
}

test "a changed list isn't replaced until it's put back or deleted" {
  run_as_written()
  var (run, saved, changed) = run_with_changed_list()
  screen = run.text_after("s\r")
  expect io.read_text("picks.csv") == changed and screen.contains(has_changed)

  if each(true, false) { io.save("picks.csv", saved) } else { io.remove("picks.csv") }
  expect run.text_after("s\r").contains("Saved 1 pick to picks.csv")
  expect io.read_text("picks.csv") == saved
}

test "a list that was changed to just what a save would write isn't replaced either" {
  run_as_written()
  write_sample()
  var run = start_run()
  _ = run.press("ncs\r]nc")
  changed = io.read_text("picks.csv") + "DH-02,40.00,64.00,22.12,0.852,92.9\n"
  io.save("picks.csv", changed)
  expect run.text_after("s\r").contains(has_changed)
  expect run.text_after("q").contains("unsaved picks")

  // The picks are once more those last saved, which is all that q goes by.
  expect run.text_after("zxs\r").contains(has_changed) and run.quits_at_once()
  expect io.read_text("picks.csv") == changed
}

test "a hole column that was added to a list with none stays" {
  run_as_written()
  write_tables("from,to,rock\n0,12,A", "from,to,cu\n0,12,1", "from,to,recovered\n0,12,12")
  var run = start_run()
  _ = run.press("cs\r")
  named = io.read_text("picks.csv").replace("kg", "kg,hole").replace("50.4", "50.4,DH-07")
  io.save("picks.csv", named)

  screen = run.text_after("s\r")
  expect io.read_text("picks.csv") == named and screen.contains(has_changed)
}

// `seen` has what was on the disk when the run last loaded or saved each name.
data Run { viewer: Viewer, seen: Map<Text, List<u8>> = Map() }

type Step = save | reopen | change | put_back | remove

// Some changes leave a good list, and even one with the same picks, the same size or both.
fn changed_somehow(edit rng: Rng, contents: [u8]) -> List<u8> {
  at = rng.below(contents.size + 1)
  typed: List<u8> = [one_of(edit rng, "07,K \n".bytes + [0xf3])]
  one_of(edit rng, [
    concat([contents[..at], typed, contents[at..]]),
    concat([contents[..at], typed, contents[min(at + 1, contents.size)..]]),
    concat([contents, typed]),
    concat([contents[..at]]),
    concat(["\u{feff}", contents]),
    contents.replace("\n", "\r\n"),
    contents.upper_ascii(),
  ])
}

// Picks a meter, saves, and checks the screen and every file.
fn Run.check_save(edit self, name: Str, depth: Int) {
  var files = copy Fs.files
  is_unchanged = not files.has(name) or files.get(name) == @seen.get(name)
  screen = @viewer.text_after(between(depth, depth + 1) + "cs{name}\r")
  if is_unchanged {
    expect screen.contains("Saved ")
    files[name] = io.read("./{name}")
    @seen[name] = files[name]
  } else {
    expect screen.contains(
      if @seen.has(name) { has_changed } else { "Not saved: that file exists" }
    )
  }

  expect Fs.files == files
}

test "whatever runs and editors do, a save replaces just the bytes that its run last saw" (
  seed: u32,
) {
  run_as_written()
  var rng = random.new(seed), versions = List<List<u8>>()
  var runs: List<Run> = [Run { viewer: start_run() }, Run { viewer: start_run() }]
  for _ in 0..60 {
    name = one_of<Text>(edit rng, ["a.csv", "b.csv"])
    edit run = runs[rng.below(runs.size)]
    contents = copy Fs.files.get(name) else {
      run.check_save(name, rng.below(12))
      continue
    }

    versions.push(contents)
    match one_of(edit rng, Step.all[..] + [Step.save, :save, :reopen]) {
      :save => run.check_save(name, rng.below(12))
      :reopen => {
        viewer = start_run(["--picks", name]) catch Problem(_) { continue }
        run = Run { viewer, seen: Map.of_pairs([(name, contents)]) }
      }
      :change => io.save("./{name}", changed_somehow(edit rng, contents))
      :put_back => io.save("./{name}", one_of(edit rng, versions.last_items(6)))
      :remove => io.remove("./{name}")
    }
  }
}

// Opens the list, adds a meter, and waits for the others to have done so too before it saves.
fn saves_a_meter(depth: Int) -> Bool {
  var run = start_run(["--picks", "picks.csv"])
  _ = run.press(between(depth, depth + 1) + "c")
  _ = tasks.sleep(1h)
  screen = run.text_after("s\r")
  expect screen.contains("Saved 1 pick to picks.csv") or screen.contains(has_changed)
  screen.contains("Saved")
}

test "of three runs that save one list at the same time, just one replaces it" {
  io.save("picks.csv", "from,to\n")
  (first, second, third) = simulate(
    only: [],
    () => tasks.all(() => saves_a_meter(0), () => saves_a_meter(1), () => saves_a_meter(2)),
  )
  saved = [first, second, third]
  expect saved.count(is_saved => is_saved) == 1
  depth = saved.find(true) else panic("one of them saved")
  expect io.read_text("picks.csv")
    == "from,to,sampled_m,cu_pct,kg\n{depth}.00,{depth + 1}.00,1.00,0.100,4.2\n"
}

// Saves the hole's top `length` centimeters over a list that was loaded with no picks.
fn replaces_empty_list(length: Int) -> Bool {
  holes: List<Hole> = [hole_of_meters([(10_000, 100)])]
  var composite = Composite.new(Frozen.of(holes), units.half_hq_core, Picks.new())
  var saver = Saver.new(none)
  saver.remember(ListFile { name: "picks.csv", text: "from,to\n" }, composite)
  composite.add(Pick { hole: 0, span: Span.between(0, length) })
  _ = saver.save("picks.csv", composite) catch _ { return false }
  true
}

// This has no screens, so that it's short enough to try in many orders.
test "of two saves at the same time, just one works, even if the list was deleted" {
  if each(true, false) { io.save("picks.csv", "from,to\n") }
  (half, whole) = simulate(
    only: [],
    () => tasks.all(() => replaces_empty_list(50), () => replaces_empty_list(100)),
  )
  expect half != whole
  expect io.read_text("picks.csv").lines()[1..]
    == [if half { "0.00,0.50,0.50,1.000,2.1" } else { "0.00,1.00,1.00,1.000,4.2" }]
}
