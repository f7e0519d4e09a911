// Saves the list of picks, and remembers what it may replace.
import io
import system
import ./bags { BagLength }
import ./composite { Composite }
import ./lists { Counts }
import ./picks { Picks }

// A list as it was loaded or saved. `text` is the whole file, byte for byte.
pub data ListFile { name: Text, text: Text }

// Why a list wasn't saved.
pub type SaveError = has_changed | disk(io.Error)

// `seen` has the text that this run last loaded or saved under each name. `last_picks` are those in
// the most recent of them.
pub type Saver {
  bag_length: BagLength?,
  seen: Map<Text, Frozen<Text>> = Map(),
  pub readonly last_name: Text = "picks.csv",
  last_picks: Frozen<Picks> = Frozen.of(Picks.new()),
}

pub fn Saver.new(bag_length: BagLength?) -> Saver { Saver { bag_length } }

// Call this once the list has been loaded or saved.
pub fn Saver.remember(edit self, take file: ListFile, composite: Composite) {
  @seen[file.name] = Frozen.of(take file.text)
  @last_name = file.name
  @last_picks = composite.picks
}

pub fn Saver.is_up_to_date(self, composite: Composite) -> Bool { @last_picks == composite.picks }

pub fn Saver.save(edit self, name: Str, composite: Composite) -> Counts {
  // Only `replace_list` can write over a file.
  claim never uses files except [io.save_new, replace_list]
  claim if not (old @seen).has(name) { replace_list never called }
  claim before replace_list(_, expected, _) { (old @seen).get(name)?.value == expected }

  // A save that fails neither makes the name this run's own nor counts the picks as saved.
  claim if fails { identical(self, old self) }

  // One that succeeds records just what it wrote, and only under that name.
  claim if succeeds {
    (any io.save_new(_, written) returned _ { @seen[name].value.bytes == written })
      or (any replace_list(_, _, written) returned _ { @seen[name].value == written })
  }

  claim every other: Text { other == name or @seen.get(other) == (old @seen).get(other) }

  // The user types the name, and may save wherever they could from their shell.
  path = system.any_path(name)
  (text, counts) = lists.write(composite, @bag_length)
  {
    if @seen.get(name) is some(seen) {
      replace_list(path, seen.value, text)
    } else {
      io.save_new(path, text)
    }
  } catch io.Error(e) {
    fail SaveError.disk(e)
  }

  @remember(ListFile { name, text }, composite)
  counts
}

// There's no telling which changes matter to whoever made them, so any at all stops the save. Saves
// take turns in `io.update`, so another run's can't come between the comparison and the write.
fn replace_list(path: Path, seen: Str, text: Str) {
  claim never uses files except [io.update]
  claim if succeeds { io.update returned _ }

  io.update(path, contents => {
    claim succeeds == (contents is none or contents == seen.bytes)
    claim if succeeds { result == text.bytes }

    if contents is some(current) and current != seen.bytes { fail SaveError.has_changed }
    copy text.bytes
  })
}
