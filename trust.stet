// The caller's hints, for a block or for a whole frame.
import ./model { Hinted, Received }

must not panic

pub type Trust {
  pub readonly confidence: [u8],
  pub readonly min_margin: Size,
  // A byte is lost if its confidence is 0.
  pub readonly has_lost: Bool,
}
  claim @has_lost == @confidence.has(0)

pub inline fn Trust.new(confidence: [u8], min_margin: Size) -> Trust {
  Trust { confidence, min_margin, has_lost: confidence.find(0) is not none }
}

// The same hints in the model's terms, with the block that they're about.
pub spec fn Trust.about(self, received: Received) -> Hinted {
  require @confidence.size == received.bytes.size

  Hinted { received, confidence: @confidence, min_margin: @min_margin }
}
