// Distances along an unbroken stretch, as if a tape measure were laid along it. Each pass has its
// own tape, and so does each length of rails that known equations join.

// Only two points of one tape can be compared.
pub data TapePoint { tape: Size, ticks: Int }

pub fn TapePoint.distance_to(self, later: TapePoint) -> Int? {
  if @tape == later.tape { later.ticks - @ticks } else { none }
}

pub fn TapePoint.is_within(self, limit: Int, later: TapePoint) -> Bool {
  @distance_to(later) is some(distance) and distance <= limit
}

pub spec fn is_in_order(points: [TapePoint]) -> Bool {
  every j in 0..points.size {
    every i in 0..j {
      points[i].tape <= points[j].tape and points[i].ticks <= points[j].ticks
    }
  }
}
