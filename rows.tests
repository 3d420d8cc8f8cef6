import ./slow

test "scaling a row matches long multiplication, for every byte and factor" {
  for factor in 0..256 {
    for first in 0..256 by width {
      var row = zero, sum = [u8(0x5a); width]
      for lane, edit byte in row { byte = u8(first + lane) }
      add_scaled(edit sum, row, u8(factor))
      expect sum.list() == row.map(byte => 0x5a ^ slow.multiply(byte, u8(factor)))
    }
  }
}
