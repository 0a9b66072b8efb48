// Which runs of bases a fold may leave unpaired, under a demand that needs some bases to pair.

import ./demand { Demand }
import ./strand { max_length }

pub type Gaps {
  // `room[to]` is how many bases directly before `to` may all be unpaired.
  pub readonly room: List<i32>,
  pub readonly demand: ProofOnly<Demand>,
}
  claim 0 < @room.size <= max_length + 1 and is_room_under(@demand, @room)

spec fn is_room_under(demand: Demand, room: [i32]) -> Bool {
  opaque
  every to in 0..room.size { is_room_before(demand, to, room[to]) }
}

// Whether the demand spares that many bases before `to`, and no more.
spec fn is_room_before(demand: Demand, to: Int, room: Int) -> Bool {
  0 <= room <= to and demand.spares(to - room, to) and (room == to or demand.needs(to - room - 1))
}

pub fn Gaps.under(demand: Demand, size: Size) -> Gaps {
  proved require size <= max_length, demand.fits(size)
  claim never panics
  claim result.is_for(demand, size)

  var room = List.filled(size + 1, i32(0))
  for at in 0..size {
    invariant every to in 0..=at { is_room_before(demand, to, room[to]) }

    room[at + 1] = if demand.needs_paired(at) { 0 } else { room[at] + 1 }
  }

  Gaps { room, demand: proof_only(demand) }
}

pub spec fn Gaps.is_for(self, demand: Demand, size: Int) -> Bool {
  identical(@demand, demand) and @room.size == size + 1
}

// Whether all the bases in `from..to` may be unpaired.
pub fn Gaps.allows(self, from: Size, to: Size) -> Bool {
  proved require to < @room.size
  claim never panics
  claim result == @demand.spares(from, to)

  @room[to] >= to - from
}

pub fn Gaps.must_pair(self, at: Size) -> Bool {
  claim never panics
  claim result == (at + 1 < @room.size and @demand.needs(at))

  at < @room.size - 1 and @room[at + 1] == 0
}

// Whether no base has to pair.
pub fn Gaps.allows_any(self) -> Bool { @allows(0, @room.size - 1) }
