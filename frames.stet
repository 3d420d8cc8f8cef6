// Frames, for messages that are too long for a block or that have to survive a long fade.
//
// A frame is a message followed by the check bytes of `depth` blocks. Its bytes are dealt out to
// those blocks in turn, right through the check bytes, so a run of damage is shared among them.

part of reedsolomon

// How many blocks a frame has, from 1 to 32.
pub type Depth = interleaving.Depth

pub const max_frame_size = interleaving.max_depth * max_block_size

// The arguments don't describe a frame of this codec and depth.
pub type BadFrameInput = message_too_long | wrong_frame_size

BadFrameInput is Shown {
  fn text(self) -> Text {
    match self {
      :message_too_long => "the message is too long for a frame of this depth"
      :wrong_frame_size => "the frame isn't the size of a message and its check bytes"
    }
  }
}

pub fn Codec.max_frame_message_size(self, depth: Depth) -> Size { depth * @max_message_size() }

// Returns none if the message is too long for any frame.
pub fn Codec.least_depth(self, message_size: Size) -> Depth? {
  Depth.of(max(1, message_size.ceil_div(@max_message_size())))
}

// Fills `frame` with the message and then `depth` blocks' check bytes. It has to be exactly that
// size.
pub fn Codec.encode_frame(self, message: [u8], edit frame: [u8], depth: Depth) fails BadFrameInput {
  claim never allocates

  if message.size > @max_frame_message_size(depth) { fail :message_too_long }
  if frame.size != message.size + depth * @check_size { fail :wrong_frame_size }

  frame[..message.size].copy_from(message)
  var share = [u8(0); max_block_size], block = [u8(0); max_block_size]
  for index in 0..depth {
    size = interleaving.gather(edit share, message, depth, index)
    @encode(share[..size], edit block[..size + @check_size]) catch _ { never }
    for at in size..size + @check_size { frame[at * depth + index] = block[at] }
  }
}
