// Works out what's left on the disk when a database with no log loses power.
import random { Rng }
import ./database { Change, Database }
import ./draft { PageBytes }
import ./page { page_size }

const sector_size = 512
const blank_page: PageBytes = [0; page_size]

// A stale page missed its last write, and holds an earlier one or, if it's new, nothing.
pub type Harm = torn | stale

pub data Victim { page: Int, harm: Harm }

pub data TooFewWrites { pages_written: Size }

pub type Aftermath {
  database: Database,
  pub readonly victims: List<Victim>,  // In page order.
  damaged_pages: Map<Int, PageBytes>,
}

// Makes the changes to a database that was safely on disk, and then harms some of the pages that
// they wrote. The others arrive whole.
pub fn strike(
  take synced: Database,
  changes: [Change],
  torn_count: Size,
  stale_count: Size,
  edit rng: Rng,
) -> Aftermath {
  var latest = copy synced
  for change in changes { latest.apply(change) }

  var written = List<Int>()
  for number in 0..latest.page_count() {
    if latest.stamp_of(number) > synced.stamp() { written.push(number) }
  }

  if torn_count + stale_count > written.size { fail TooFewWrites { pages_written: written.size } }

  // Each victim was last on disk either at the sync, or at some later stamp before its final write.
  first_stamp = synced.stamp()
  var last_saved = List<(Int, Victim)>()
  rng.shuffle(edit written)
  for index, number in written[..torn_count + stale_count] {
    later = if rng.chance(0.5) { rng.below(latest.stamp_of(number) - first_stamp) } else { 0 }
    harm: Harm = if index < torn_count { :torn } else { :stale }
    last_saved.push((first_stamp + later, Victim { page: number, harm }))
  }

  var replay = take synced, damaged_pages = Map<Int, PageBytes>()
  for (stamp, victim) in last_saved.sorted_by(saved => saved.0) {
    while replay.stamp() < stamp { replay.apply(changes[replay.stamp() - first_stamp]) }
    earlier = if victim.page < replay.page_count() {
      replay.encode(victim.page)
    } else {
      blank_page
    }

    damaged_pages[victim.page] = match victim.harm {
      :stale => earlier
      :torn => tear(earlier, latest.encode(victim.page), edit rng)
    }
  }

  victims = last_saved.map(saved => saved.1).sorted_by(victim => victim.page)
  Aftermath { database: latest, victims, damaged_pages }
}

// A file only grows as far as the last page that reached it.
pub fn Aftermath.page_count(self) -> Int {
  var count = @database.page_count()
  while @damaged_pages.get(count - 1) == blank_page { count -= 1 }
  count
}

pub fn Aftermath.page(self, number: Int) -> PageBytes {
  @damaged_pages.get(number) else @database.encode(number)
}

// Mixes the sectors of two versions of a page. The first sector has the stamp and the last has the
// checksum, so taking those from different versions makes sure that the result is neither.
fn tear(earlier: PageBytes, later: PageBytes, edit rng: Rng) -> PageBytes {
  var mixed = earlier
  is_first_written = rng.chance(0.5)
  for at in 0..page_size by sector_size {
    is_last = at + sector_size == page_size
    is_written = if at == 0 {
      is_first_written
    } else if is_last {
      not is_first_written
    } else {
      rng.chance(0.5)
    }

    if is_written {
      mixed[at..at + sector_size].copy_from(later[at..at + sector_size])
    }
  }

  mixed
}
