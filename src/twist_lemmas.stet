// Steps in the proofs of the claims on twist.
part of twist

spec fn is_near(points: [TapePoint], base: Int, i: Int, j: Int) -> Bool {
  0 <= i < points.size
    and 0 <= j < points.size
    and points[i].tape == points[j].tape
    and -base <= points[j].ticks - points[i].ticks <= base
}

spec fn height_at(cants: [i32?], rail: Rail, i: Int) -> Int? {
  cant = Int(try (try cants.get(i)))
  if rail is :left { cant } else { -cant }
}

spec fn is_rise(
  cants: [i32?],
  points: [TapePoint],
  base: Int,
  rail: Rail,
  i: Int,
  rise: Int,
) -> Bool {
  own = height_at(cants, rail, i) else return rise == 0
  (every j in 0..cants.size {
    if is_near(points, base, i, j) and height_at(cants, rail, j) is some(height) {
      height <= own + rise
    }
  })
    and any j in 0..cants.size {
      is_near(points, base, i, j) and height_at(cants, rail, j) == own + rise
    }
}

// Whether these are samples before position `end`, each later and lower than the one before.
spec fn are_peaks(cants: [i32?], rail: Rail, end: Int, peaks: [Peak]) -> Bool {
  (every peak in peaks {
    peak.index < end and height_at(cants, rail, peak.index) == peak.height
  })
    and every j in 0..peaks.size {
      every i in 0..j {
        peaks[i].index < peaks[j].index and peaks[i].height > peaks[j].height
      }
    }
}

// Whether a peak at or after position `i` is at least as high.
spec fn is_topped(cants: [i32?], rail: Rail, i: Int, peaks: [Peak]) -> Bool {
  height = height_at(cants, rail, i) else return true
  any peak in peaks { peak.index >= i and peak.height >= height }
}

spec fn is_largest_change(
  cants: [i32?],
  points: [TapePoint],
  base: Int,
  i: Int,
  change: Int,
) -> Bool {
  (every j in 0..cants.size { change_between(cants, points, base, i, j) <= change })
    and (change == 0
      or any j in 0..cants.size { change_between(cants, points, base, i, j) == change })
}

spec fn change_between(cants: [i32?], points: [TapePoint], base: Int, i: Int, j: Int) -> Int {
  a = height_at(cants, :left, i) else return 0
  b = height_at(cants, :left, j) else return 0
  if is_near(points, base, i, j) { max(a - b, b - a) } else { 0 }
}

spec fn is_twist_in_pass(entries: [Entry], base: Int, i: Int, twist: Int) -> Bool {
  (every j in 0..entries.size { difference_in_pass(entries, base, i, j) <= twist })
    and (twist == 0
      or any j in 0..entries.size { difference_in_pass(entries, base, i, j) == twist })
}

spec fn is_twist_along_rails(entries: [Entry], run: Run, base: Int, i: Int, twist: Int) -> Bool {
  (every j in 0..entries.size { difference_along_rails(entries, run, base, i, j) <= twist })
    and (twist == 0
      or any j in 0..entries.size { difference_along_rails(entries, run, base, i, j) == twist })
}
