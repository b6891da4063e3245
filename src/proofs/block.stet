// Lemmas for block.stet's claims.
part of block

// A search of some whole frames hears the same samples that a search of the block would.
proof fn slice_is_heard_alike(rule: Rule, samples: [u8], span: Span) {
  spec (from, to) = (span.start * rule.frame_bytes, span.end * rule.frame_bytes)
  claim if to <= samples.size {
    every at in from..to {
      rule.gate.is_loud_at(samples, at) == rule.gate.is_loud_at(samples[from..to], at - from)
    }
  }
}
