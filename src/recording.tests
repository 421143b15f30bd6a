fn records_of(plan: Str, spacing: Spacing, checkpoint_every: SampleCount) -> List<Record> {
  var records = List<Record>()
  drive(Plan.parse(plan), Settings { spacing, checkpoint_every }, record => records.push(record))
  records
}

// Shows each record's kind and direction, as the file has them, and its distance.
fn outline(records: [Record]) -> Text {
  records
    .map(record => "{record.encode()[2..4].trim_chars("\0").utf8_lossy()}+{record.rolled}")
    .join(" ")
}

test "an equation is written at every crossing" {
  plan =
    "equation 0.0001 5\nstart 1 0 up\nroll 0.00015\nreverse\nroll 0.00013\nreverse\nroll 0.0001"
  records = records_of(plan, 7, 3)
  expect outline(records) == "SU+0 M+0 M+7 QU+3 M+4 CU+0 RD+1 QD+5 M+1 M+7 RU+0 M+7 CU+0 QU+1 EU+2"
  expect records.last()?.event == :end(Position { section: 2, milepost: 500_002 }, :up)
  expect records.map(record => Int(record.number)) == List.filled_by(records.size, i => i)
}

test "stopping on an equation's spot crosses it only from below" {
  expect outline(records_of("equation 1 5\nstart 1 0 up\nroll 1", 100_000, 9))
    == "SU+0 M+0 QU+100000 M+0 EU+0"
  expect outline(records_of("equation 1 5\nstart 2 6 down\nroll 1\nreverse\nroll 1", 100_000, 9))
    == "SD+0 M+0 M+100000 RU+0 M+100000 EU+0"
}

test "both passes over a spot measure the same" {
  readings = records_of("start 1 0 up\nroll 0.01\nreverse\nroll 0.01", 100, 99)
    .filter_map(record => if record.event is :sample(reading) { reading } else { none })
  expect readings.size == 21 and readings == readings.reversed()
  expect readings[0] == Reading { gauge: 56_500, cant: 0 } and readings[1] != readings[0]
}
