test "a plan with every command" {
  plan =
    Plan.parse("# A comment\nequation 1.5 -2\n\n start 2 -1.00001 down # here\nroll 3\nreverse\n")
  expect plan.line.has_equation(Equation { section: 1, back: 150_000, ahead: -200_000 })
  expect plan.start == Pose { place: Place { section: 2, milepost: -100_001 }, direction: :down }
  expect plan.moves == [:roll(300_000), :reverse]
}

fn refusal(text: Str) -> Text {
  _ = Plan.parse(text) catch e { return "{e.line_number} {e.mistake.name}" }
  "accepted"
}

test "a mistake is named, with its line" {
  expect refusal("") == "1 no_start"
  expect refusal("\nfly 3") == "2 bad_command"
  expect refusal("start 1 0 left") == "1 bad_command"
  expect refusal("start 1 0.000001 up") == "1 bad_milepost"
  expect refusal("equation 21474.83648 0") == "1 bad_milepost"
  expect refusal("start 1 0 up\nroll -1") == "2 bad_distance"
  expect refusal("start 1 0 up\nroll far") == "2 bad_distance"
  expect refusal("roll 1") == "1 out_of_order"
  expect refusal("start 1 0 up\nstart 1 0 up") == "2 out_of_order"
  expect refusal("start 1 0 up\nequation 1 2") == "2 out_of_order"
  expect refusal("equation 1 2\nequation 2 3") == "2 empty_section"
  expect refusal("start {each("0", "2", "-1", "x")} 0 up") == "1 no_section"
  expect refusal("equation 1 2\nstart {each(1, 2)} 1.5 up") == "2 off_the_line"
  expect refusal("start 1 21474 up\nroll 0.83647") == "accepted"
  expect refusal("start 1 21474 up\nroll 0.83648") == "2 too_far"
}
