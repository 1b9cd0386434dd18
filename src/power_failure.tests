import random
import ./workload

test "the victims are torn or stale as listed, and no other page is harmed" (seed: u32) {
  var rng = random.new(seed)
  synced = workload.load(40, 4, edit rng)
  aftermath = strike(synced, workload.changes(60, 40, 4, edit rng), 2, 2, edit rng)
  expect aftermath.victims.count(victim => victim.harm is :torn) == 2
  expect aftermath.victims.count(victim => victim.harm is :stale) == 2
  for number in 0..aftermath.database.page_count() {
    bytes = aftermath.page(number)
    match aftermath.victims.first_where(victim => victim.page == number)?.harm {
      none => expect bytes == aftermath.database.encode(number)
      some(:torn) => expect page.decode(number, bytes) fails :torn
      some(:stale) => if bytes != blank_page {
        expect page.decode(number, bytes).head.stamp < aftermath.database.stamp_of(number)
      }
    }
  }
}

test "a file doesn't grow by pages that never arrived" {
  var rng = random.new(1)
  changes = List.filled_by(5, key => Change.put(key))
  expect strike(Database.new(4), changes, 0, 0, edit rng).page_count() == 4
  expect strike(Database.new(4), changes, 0, 4, edit rng).page_count() == 2
  expect strike(Database.new(4), changes, 1, 4, edit rng) fails TooFewWrites { pages_written: 4 }
}
