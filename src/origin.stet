// With a backup, a page's number isn't enough to name it, since each file may have its own version.
import bitset { BitSet }

// A page that's the same in both files counts as the damaged file's.
pub type Origin = file | backup

pub data PageSet { in_file: BitSet = BitSet.new(), in_backup: BitSet = BitSet.new() }

pub fn PageSet.has(self, origin: Origin, number: Int) -> Bool {
  match origin {
    :file => @in_file.has(number)
    :backup => @in_backup.has(number)
  }
}

// Returns false if it was there already.
pub fn PageSet.add(edit self, origin: Origin, number: Size) -> ignorable Bool {
  match origin {
    :file => @in_file.add(number)
    :backup => @in_backup.add(number)
  }
}
