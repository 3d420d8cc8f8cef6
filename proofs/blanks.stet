// What declaring blanks does to a received block.
import ../model { Received, as_received }
import ./distance { blanks_before }

pub proof fn declares_next(bytes: [u8], blanks: [u8], check_size: Int, at: Int) {
  require 0 <= check_size <= bytes.size <= 255, 0 <= at < blanks.size, blanks[at] < bytes.size
  claim as_received(bytes, blanks[..at + 1], check_size)
    == as_received(bytes, blanks[..at], check_size).with_blank(blanks[at])

  after = as_received(bytes, blanks[..at + 1], check_size)
  before = as_received(bytes, blanks[..at], check_size)
  prove blanks[..at + 1] == blanks[..at] + [blanks[at]]
  prove every i in 0..bytes.size { after.is_blank[i] == (before.is_blank[i] or i == blanks[at]) }
}

proof fn has_more(few: Received, many: Received, end: Int) {
  require 0 <= end <= few.bytes.size, many.bytes.size == few.bytes.size
  require every at in 0..end {
    if few.is_blank[at] { many.is_blank[at] }
  }

  decreases end
  claim blanks_before(few, end) <= blanks_before(many, end)

  if end > 0 { has_more(few, many, end - 1) }
}

pub proof fn later_only_add(bytes: [u8], blanks: [u8], check_size: Int, count: Int) {
  require 0 <= check_size <= bytes.size <= 255, 0 <= count <= blanks.size
  claim as_received(bytes, blanks[..count], check_size).blank_count()
    <= as_received(bytes, blanks, check_size).blank_count()

  has_more(
    as_received(bytes, blanks[..count], check_size),
    as_received(bytes, blanks, check_size),
    bytes.size,
  )
}
