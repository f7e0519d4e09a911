// Saves the list of picks, and remembers which files it may replace.
import io
import system
import ./bags { BagLength }
import ./composite { Composite }
import ./lists
import ./picks { Picks }
import ./sheets { Problem }

// `own_names` are those under which this run has loaded or saved a list. `last_picks` are
// what it loaded or saved most recently.
pub type Saver {
  bag_length: BagLength?,
  own_names: Set<Text> = Set(),
  pub readonly last_name: Text = "picks.csv",
  last_picks: Frozen<Picks> = Frozen.of(Picks.new()),
}

pub fn Saver.new(bag_length: BagLength?) -> Saver { Saver { bag_length } }

// Call this once the list has been loaded or saved under that name.
pub fn Saver.remember(edit self, name: Str, composite: Composite) {
  _ = @own_names.add(name)
  @last_name = name
  @last_picks = composite.picks
}

pub fn Saver.is_up_to_date(self, composite: Composite) -> Bool { @last_picks == composite.picks }

pub fn Saver.save(edit self, name: Str, composite: Composite) {
  // Only `replace_list` can write over a file.
  claim never uses files except [io.save_new, replace_list]
  claim if not (old @own_names).has(name) { replace_list never called }

  // A save that fails neither makes the name this run's own nor counts the picks as saved.
  claim if fails { identical(self, old self) }
  claim if succeeds { io.save_new returned _ or replace_list returned _ }

  // The user types the name, and may save wherever they could from their shell.
  path = system.any_path(name)
  text = lists.write(composite, @bag_length)
  {
    if @own_names.has(name) { replace_list(path, text) } else { io.save_new(path, text) }
  } catch io.Error(e) {
    fail Problem { message: why_not(e) }
  }

  @remember(name, composite)
}

// Says what a saved list of the composite holds, as in "2 picks in 4 bags".
pub fn Saver.describe(self, composite: Composite) -> Text {
  pick_count = composite.picks.list.size.with_noun("pick")
  limit = @bag_length else return pick_count
  bag_count = composite.picks.list.sum(pick => bags.count(pick.span, limit)).with_noun("bag")
  "{pick_count} in {bag_count}"
}

// Somebody may have added notes to the file, or put another in its place, since this run saw it.
fn replace_list(path: Path, text: Str) {
  io.update(path, contents => {
    if contents is some(current) and not lists.has_list_header(current) {
      fail Problem { message: "that file's columns are no longer those of a list" }
    }

    copy text.bytes
  })
}

fn why_not(error: io.Error) -> Text {
  match error.reason {
    :exists => "that file exists, and this run didn't load or save it"
    :missing => "there's no such folder"
    else => "{error.reason}"
  }
}
