// Spoils chosen bytes of a log as it's written, for `generate --damage`.

// `pending` has the positions that are still to come, the nearest last. `size` counts the bytes so
// far.
pub type Spoiler { pending: List<Size>, pub readonly size: Int = 0 }

// The positions may be repeated, and come in any order.
pub fn Spoiler.of(positions: [Size]) -> Spoiler {
  var pending = positions.sorted().reversed()
  pending.dedup()
  Spoiler { pending }
}

// Takes the log's next bytes, and flips every bit of those that were chosen.
pub fn Spoiler.spoil(edit self, edit bytes: [u8]) {
  while @pending.last() is some(at) and at < @size + bytes.size {
    bytes[at - @size] ^= 0xff
    _ = @pending.pop()
  }

  @size += bytes.size
}

pub fn Spoiler.first_unreached(self) -> Size? { @pending.last() }
