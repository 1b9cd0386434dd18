// Damage that no power failure causes, for tests. Random damage never gets past a checksum, so
// these repair it, to reach the code behind it.
import random { Rng }
import ./plain { Record, Sheet }
import ./samples { forged }

// Changes one byte of a page, most often among its first fields.
pub fn forge_byte(edit file: List<u8>, edit rng: Rng) {
  start = rng.below(file.size / 4096) * 4096
  at = rng.below(if rng.chance(0.8) { 108 } else { 4092 })
  byte = match rng.below(3) {
    0 => u8(rng.below(8))
    1 => u8(rng.below(256))
    else => file[start + at] ^ u8(1 << rng.below(8))
  }

  file[start..start + 4096].copy_from(forged(file[start..start + 4096], at, [byte]))
}

// Changes one thing that a page says, or copies a page over another or onto the end.
pub fn forge_page(edit file: List<u8>, edit rng: Rng) {
  sheets = plain.intact_sheets(file)
  var sheet = rng.choice(sheets) else return
  other = rng.choice(sheets) else return
  (page_count, nudge) = (file.size / 4096, rng.between(-1, 1))
  some_page = if rng.chance(0.3) { 0 } else { rng.below(page_count + 2) }
  match rng.below(9) {
    0 => sheet.number = rng.below(page_count + 1)
    1 => sheet.stamp =
      (rng.choice([sheet.stamp, other.stamp]) else 0).clamp(1, Int.max_value() - 1) + nudge
    2 => sheet.previous = some_page
    3 => sheet.next = some_page
    4 => sheet.place.low = rng.choice([other.place.low, max(sheet.place.low + nudge, 0)]) else 0
    5 => sheet.place.high = max(other.place.high - rng.below(2), 0)
    6 => _ = sheet.records.pop()
    else => if edit sheet.pointers.get(rng.below(max(sheet.pointers.size, 1))) is some(pointer) {
      pointer.page = if rng.chance(0.7) { other.number } else { some_page }
      if rng.chance(0.7) { pointer.stamp = other.stamp }
    }
  }

  put(edit file, sheet)

  // A forger who covers their tracks has the header count the new page.
  if rng.chance(0.5) and plain.intact_sheet(file, 0) is some(header) {
    put(edit file, Sheet { ..header, page_count: file.size / 4096 })
  }
}

// Makes up to this many changes of either kind.
pub fn forge(edit file: List<u8>, most: Int, edit rng: Rng) {
  for _ in 0..1 + rng.below(most) {
    if rng.chance(0.3) { forge_byte(edit file, edit rng) } else { forge_page(edit file, edit rng) }
  }
}

pub fn put(edit file: List<u8>, sheet: Sheet) {
  file.grow_to(max(file.size, (sheet.number + 1) * 4096), 0)
  file[sheet.number * 4096..(sheet.number + 1) * 4096].copy_from(sheet.bytes())
}
