// Which runs of bases a fold may leave unpaired, under a ban that needs some bases to pair.

import ./ban { Ban }
import ./strand { max_length }

pub data Gaps {
  // `room[to]` is how many bases directly before `to` may all be unpaired.
  room: List<i32>,
}

pub fn Gaps.under(ban: Ban, size: Size) -> Gaps {
  proved require size <= max_length

  var room = List.filled(size + 1, i32(0))
  for at in 0..size {
    if not ban.needs_paired(at) { room[at + 1] = room[at] + 1 }
  }

  Gaps { room }
}

// Whether all the bases in `from..to` may be unpaired.
pub fn Gaps.allows(self, from: Int, to: Size) -> Bool { @room[to] >= to - from }

pub fn Gaps.must_pair(self, at: Size) -> Bool { @room.get(at + 1) == 0 }

// Whether no base has to pair.
pub fn Gaps.allows_any(self) -> Bool { @allows(0, @room.size - 1) }
