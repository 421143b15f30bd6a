import ./logs { repeat, skip }

fn at(section: Size, milepost: Int) -> Place { Place { section, milepost } }

test "rolling through equations, up and down" {
  line = Line.of([skip, repeat, skip])
  expect line.roll(at(1, 95), 4) == at(1, 99)
  expect line.roll(at(1, 95), 10) == at(2, 95)
  expect line.roll(at(2, 95), -10) == at(1, 95)
  expect line.roll(at(2, 199), 2) == at(3, 251)
  expect line.roll(at(3, 250), -1) == at(2, 199)
  expect line.roll(at(1, 0), 300) == at(3, 340)
  expect line.roll(at(3, 340), -301) == at(1, -1)
}

test "an equation's own spot has one name from either side" {
  line = Line.of([repeat])
  expect line.roll(at(1, 99), 1) == repeat.place()
  expect line.roll(at(2, 91), -1) == repeat.place()
}

test "a distance leaves out skipped mileposts, and counts repeated ones twice" {
  line = Line.of([repeat, skip])
  expect line.distance(at(1, 95), at(1, 99)) == 4
  expect line.distance(at(1, 95), at(2, 95)) == 10
  expect line.distance(at(2, 199), at(3, 250)) == 1
  expect line.distance(at(1, 0), at(3, 340)) == 300
}

test "there's no distance across an equation that's unknown or conflicting" {
  line = Line.of(each([skip], [skip, repeat, Equation { ..repeat, ahead: 91 }]))
  expect line.distance(at(1, 95), at(2, 95)) is none
  expect line.distance(at(1, 95), at(3, 250)) is none
  expect line.distance(at(2, 95), at(3, 250)) == 105
  expect line.distance(at(2, 95), at(4_000_000_000, 0)) is none
}

test "a milepost outside its section isn't on the line" {
  line = Line.of([repeat, skip])
  expect [at(1, 99), at(2, 90), at(2, 199), at(3, 250)].all(place => line.has(place))
  expect not [at(1, 100), at(2, 89), at(2, 200), at(3, 249)].any(place => line.has(place))
}

test "two versions of one equation are both left out" {
  other = Equation { ..repeat, ahead: 91 }
  line = Line.of([repeat, other, skip, repeat])
  expect not line.has_equation(repeat) and not line.has_equation(other)
  expect line.has_equation(skip)
}

test "equations that leave a section no length are both left out" {
  early = Equation { section: 2, back: each(89, 90), ahead: 250 }
  line = Line.of([repeat, early])
  expect not line.has_equation(repeat) and not line.has_equation(early)
}

test "an equation is left out if it contradicts any version of its neighbor, in any order" {
  (neighbor, wrong, equation) = each(
    (repeat, Equation { ..repeat, ahead: 200 }, skip),
    (skip, Equation { ..skip, back: 90 }, repeat),
  )
  expect not Line.of([wrong, neighbor, equation]).has_equation(equation)
  expect not Line.of([neighbor, wrong, equation]).has_equation(equation)
}

// Crossing them one at a time would take billions of steps, and run out of time.
test "rolling through any number of equations is quick, either way" {
  count = 100_000
  line =
    Line.of(List.filled_by(count, section => Equation { section: u32(section), back: 7, ahead: 0 }))
  for section in 0..=count {
    expect line.roll(at(0, 0), 7 * section) == at(section, 0)
    expect line.roll(at(count, 6), -7 * section) == at(count - section, 6)
  }
}
