// Steps in the proofs of the claims on twist.
part of twist

spec fn is_near(progress: [Progress], base: Int, i: Int, j: Int) -> Bool {
  0 <= i < progress.size
    and 0 <= j < progress.size
    and progress[i].pass == progress[j].pass
    and -base <= progress[j].odometer - progress[i].odometer <= base
}

spec fn height_at(entries: [Entry], rail: Rail, i: Int) -> Int? {
  cant = try cant_at(entries, i)
  if rail is :left { cant } else { -cant }
}

spec fn is_rise(
  entries: [Entry],
  progress: [Progress],
  base: Int,
  rail: Rail,
  i: Int,
  rise: Int,
) -> Bool {
  own = height_at(entries, rail, i) else return rise == 0
  (every j in 0..entries.size {
    if is_near(progress, base, i, j) and height_at(entries, rail, j) is some(height) {
      height <= own + rise
    }
  })
    and any j in 0..entries.size {
      is_near(progress, base, i, j) and height_at(entries, rail, j) == own + rise
    }
}

// Whether these are samples before entry `end`, each later and lower than the one before.
spec fn are_peaks(entries: [Entry], rail: Rail, end: Int, peaks: [Peak]) -> Bool {
  (every peak in peaks {
    peak.index < end and height_at(entries, rail, peak.index) == peak.height
  })
    and every j in 0..peaks.size {
      every i in 0..j {
        peaks[i].index < peaks[j].index and peaks[i].height > peaks[j].height
      }
    }
}

// Whether a peak at or after entry `i` is at least as high.
spec fn is_topped(entries: [Entry], rail: Rail, i: Int, peaks: [Peak]) -> Bool {
  height = height_at(entries, rail, i) else return true
  any peak in peaks { peak.index >= i and peak.height >= height }
}

proof fn twist_is_greater_rise(
  entries: [Entry],
  progress: [Progress],
  base: Int,
  i: Int,
  left: Int,
  right: Int,
) {
  require is_progress_of(entries, progress), base >= 0, 0 <= i < entries.size
  require is_rise(entries, progress, base, :left, i, left),
    is_rise(entries, progress, base, :right, i, right)
  claim max(left, right) == twist_at(entries, base, i)
}
