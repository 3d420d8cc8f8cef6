// A radio link that fades for a moment. The receiver knows how strong the signal was for each byte,
// and that's enough to read a block that plain decoding has to give up on.
import reedsolomon { Codec, Decoded }

const message = "valve 7: open to 40%"
const codec = Codec(12)

fn show(label: Str, bytes: [u8]) {
  printable = bytes[..message.size].map(byte => if byte is ' '..='~' { byte } else { '?' })
  Console.print("{label.pad_end(12)}{printable.utf8_lossy()}")
}

fn report(label: Str, decoded: Decoded) {
  show(label, decoded.message())
  changed = decoded.changed().map(position => Int(position))
  Console.print("            changed {changed}, margin {decoded.margin}")
}

fn main() {
  var sent = [u8(0); 32]
  codec.encode(message, edit sent)
  show("sent", sent)

  // Twelve check bytes can repair six errors with no help.
  var block = copy sent
  block[6] = '1'
  block[17] = '9'
  Console.print("")
  show("crackle", block)
  report("plain", codec.decode(edit block))

  // The fade spoils eight bytes, and there's one more error where the signal was strong.
  var strength = [u8(200); 32]
  for at in 9..17 {
    block[at] = '#'
    strength[at] = 30
  }

  block[0] = 'h'
  Console.print("")
  show("fade", block)
  report("plain", codec.decode(edit block)) catch e { Console.print("plain       {e}") }
  report("with hints", codec.decode_with_hints(edit block, strength, min_margin: 2))
}
