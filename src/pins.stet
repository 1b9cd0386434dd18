// Remembers what each page of a file was when it was first read, to notice if it's later read as
// something else. A page's own checksum wouldn't do, since it can't vouch for a head that's read
// alone, and two versions of a page can have the same one.
import crc { Crc64 }
import ./page { body_at, page_size }

// A hash for each of the two ways in which a page is read again.
data Pin { head: u64, whole: u64 }

// The hash is a CRC, for speed. Its polynomial is drawn at random, so that a writer can't aim at
// it.
pub type Pins { hasher: Crc64, pages: List<Pin> }

pub fn Pins.new(page_count: Size) -> Pins {
  var pages = List<Pin>()
  pages.reserve(page_count)
  Pins { hasher: Crc64.of(Random.bytes(8).load_le64(0) | (1 << 63)), pages }
}

// Adds the file's next pages. A last one that's cut short is never read again, and is left out.
pub fn Pins.add(edit self, run: [u8]) {
  for bytes in run.chunks(page_size) {
    if bytes.size == page_size {
      @pages.push(Pin { head: @hash(bytes[..body_at]), whole: @hash(bytes) })
    }
  }
}

// Whether these bytes are the head or the whole of that page, as it was first read.
pub fn Pins.has(self, number: Int, bytes: [u8]) -> Bool {
  pin = @pages.get(number) else return false
  @hash(bytes) == if bytes.size == page_size { pin.whole } else { pin.head }
}

fn Pins.hash(self, bytes: [u8]) -> u64 { @hasher.update_raw(0, bytes) }
