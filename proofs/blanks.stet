// What declaring blanks does to a received block.
import ../model { as_received }

pub proof fn declares_next(bytes: [u8], blanks: [u8], check_size: Int, at: Int) {
  require 0 <= check_size <= bytes.size <= 255, 0 <= at < blanks.size, blanks[at] < bytes.size
  claim as_received(bytes, blanks[..at + 1], check_size)
    == as_received(bytes, blanks[..at], check_size).with_blank(blanks[at])
}

pub proof fn later_only_add(bytes: [u8], blanks: [u8], check_size: Int, count: Int) {
  require 0 <= check_size <= bytes.size <= 255, 0 <= count <= blanks.size
  claim as_received(bytes, blanks[..count], check_size).blank_count()
    <= as_received(bytes, blanks, check_size).blank_count()
}

pub proof fn no_more_than_declared(bytes: [u8], blanks: [u8], check_size: Int, count: Int) {
  require model.is_well_formed(bytes, blanks, check_size), 0 <= count <= blanks.size
  decreases count
  claim as_received(bytes, blanks[..count], check_size).blank_count() <= count

  if count > 0 { no_more_than_declared(bytes, blanks, check_size, count - 1) }
}
