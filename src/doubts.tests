// Checks just where each doubtful range starts and ends, and which word it has: against the rules
// in NOTES.md worked out a key at a time, and against what really happened.
import random
import system { FakeDisk }
import ./backup { Mismatch }
import ./forgeries
import ./page { KeyRange }
import ./plain { Place, Sheet, key_end }
import ./salvage { Doubt, Doubtful }
import ./steps
import ./trials { Source, trial }

with Fs, Disk, FileInfo, FileControl = FakeDisk.new()

fn listed_doubts(file: [u8], backup_bytes: [u8]? = none) -> List<Doubtful> {
  salvage.plan(steps.open(file, backup_bytes)).doubtful
}

fn overlap(a: Place, b: Place) -> Bool { a.low < b.high and b.low < a.high }

// The lowest key of each run that no page or pointer divides.
fn run_starts(sheets: [Sheet]) -> List<Int> {
  places = sheets.flat_map(sheet => sheet.pointers.map(pointer => pointer.place) + [sheet.place])
  Set.of(places.flat_map(place => [0, place.low, place.high]))
    .keys()
    .filter(key => key < key_end)
    .sorted()
}

// Those with the newest stamp, and then any that a current page has the right pointer to.
fn current_pages(sheets: [Sheet]) -> List<Sheet> {
  newest = sheets.map(sheet => sheet.stamp).max()
  var current = sheets.filter(sheet => sheet.stamp == newest), done = 0
  while done < current.size {
    for pointer in copy current[done].pointers {
      for target in sheets.filter(sheet => sheet.number == pointer.page) {
        if target.stamp == pointer.stamp and target.place == pointer.place {
          current.push_unique(target)
        }
      }
    }

    done += 1
  }

  current
}

fn doubt_by_the_rules(sheets: [Sheet], current: [Sheet], key: Int) -> Doubt? {
  leaf = plain.latest_leaf(sheets, key) else return :lost
  rivals = sheets.filter(other => {
    other.place.kind is :leaf and other != leaf and overlap(other.place, leaf.place)
  })

  if rivals.any(rival => rival.stamp == leaf.stamp) { return :tied }
  if rivals.any(rival => rival.stamp > leaf.stamp) { return :outdated }
  if current.has(leaf) { return none }
  is_shown_up = sheets.any(sheet => sheet.pointers.any(pointer => {
    is_for_its_keys = pointer.place.kind is :leaf and overlap(pointer.place, leaf.place)
    pointer.stamp > leaf.stamp and (is_for_its_keys or pointer.page == leaf.number)
  }))

  if is_shown_up { :outdated } else { :unconfirmed }
}

fn doubts_by_the_rules(file: [u8], backup_bytes: [u8] = []) -> List<Doubtful> {
  (own, sheets) = (plain.intact_sheets(file), plain.sheets_of_both(file, backup_bytes))
  (current, starts) = (current_pages(sheets), run_starts(sheets))
  var words = starts.map(key => (key, doubt_by_the_rules(sheets, current, key)))
  for edit word in words {
    if word.1 is not none
        and plain.latest_leaf(sheets, word.0) is some(leaf)
        and not own.has(leaf) {
      word.1 = :restored(plain.intact_sheets(backup_bytes)[0].stamp)
    }
  }

  runs = words.chunks_by(word => word.1).map(run => run[0])
  var ranges = List<Doubtful>()
  for index, (low, word) in runs {
    high = runs.get(index + 1).map(run => run.0) else key_end
    if word is some(doubt) {
      ranges.push(Doubtful { keys: KeyRange { low, high }, doubt })
    }
  }

  ranges
}

test "after a power failure, the doubts are just those that the rules give" (seed: u32) {
  (max_torn, max_stale) = each((2, 4), (6, 60))
  file = trial(each(Source.all), seed, max_torn, max_stale).file
  expect listed_doubts(file) == doubts_by_the_rules(file)
}

test "in a forged file, the doubts are just those that the rules give" (seed: u32) {
  var rng = random.new(seed), file = trial(each(Source.all), seed, 2, 6).file
  forgeries.forge(edit file, 8, edit rng)
  if plain.intact_sheets(file).size > 0 { expect listed_doubts(file) == doubts_by_the_rules(file) }
}

test "with a true backup, the doubts are just those that the rules give" (seed: u32) {
  var rng = random.new(seed)
  (max_torn, max_stale) = each((3, 4), (20, 60))
  struck = trial(each(Source.all), seed, max_torn, max_stale)
  backup_bytes = struck.past.file_at(struck.backup_moment(edit rng))
  expect listed_doubts(struck.file, backup_bytes) == doubts_by_the_rules(struck.file, backup_bytes)
}

test "any backup gives the doubts that the rules do, unless it contradicts a trusted leaf" (
  seed: u32,
) {
  var rng = random.new(seed), struck = trial(each(Source.all), seed, 20, 20)
  if each(false, true) { forgeries.forge(edit struck.file, 4, edit rng) }
  for _ in 0..3 {
    backup_bytes = struck.any_backup(edit rng)
    listed = listed_doubts(struck.file, backup_bytes) catch Mismatch(why) {
      if why is :contradicts(_, _) { expect why == first_contradiction(struck.file, backup_bytes) }
      continue
    }

    expect first_contradiction(struck.file, backup_bytes) is none
    expect listed == doubts_by_the_rules(struck.file, backup_bytes)
  }
}

fn first_contradiction(file: [u8], backup_bytes: [u8]) -> Mismatch? {
  own = plain.intact_sheets(file)
  current = current_pages(own)
  spares = plain.intact_sheets(backup_bytes)
    .filter(sheet => sheet.place.kind is :leaf and not own.has(sheet))
    .sorted_by(sheet => sheet.place.low)
  for key in run_starts(own).filter(key => doubt_by_the_rules(own, current, key) is none) {
    leaf = plain.latest_leaf(own, key) else panic("it isn't lost")
    rival = spares.first_where(it => overlap(it.place, leaf.place) and it.stamp >= leaf.stamp)
      else continue
    return :contradicts(leaf.number, rival.number)
  }

  none
}

// This knows nothing of how the doubts are found. It follows each key down the true tree.
test "a key is doubted just if damage cut it off, and no word is a lie" (seed: u32) {
  (max_torn, max_stale) = each((2, 4), (6, 60))
  struck = trial(each(Source.all), seed, max_torn, max_stale)
  (truth, found) = (plain.intact_sheets(struck.true_file), plain.intact_sheets(struck.file))
  listed = listed_doubts(struck.file)
  for start in run_starts(truth + found) + [key_end] {
    for key in [max(start - 1, 0), min(start, key_end - 1)] {
      way_up = truth
        .filter(sheet => sheet.place.low <= key < sheet.place.high)
        .sorted_by(sheet => sheet.place.level)
      unharmed = way_up[..way_up.find_where(sheet => not found.has(sheet)) else way_up.size]

      // The header vouches for the root, and a page that the newest change wrote for itself.
      is_vouched_for = unharmed.any(sheet => sheet.stamp == truth[0].stamp)
        or (unharmed.size == way_up.size and found.has(truth[0]))
      doubt = listed.first_where(range => range.keys.low <= key < range.keys.high)?.doubt
      expect (doubt is none) == is_vouched_for

      used = plain.latest_leaf(found, key)
      expect (doubt == :lost) == (used is none) and doubt != :tied
      if doubt == :outdated { expect used is some(leaf) and not truth.has(leaf) }
    }
  }
}
