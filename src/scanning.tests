import ./logs { damaged, end, log_of, sample, start }

fn five_records() -> List<u8> {
  log_of([start(1, 0, :up), sample(1), sample(1), sample(1), end(0, 1, 3, :up)])
}

fn numbers(log: [u8]) -> List<u32> { find_entries(log).map(entry => entry.record.number) }

fn messages(log: [u8]) -> List<Text> {
  find_damage(find_entries(log), log.size).map(problem => problem.message())
}

test "an intact log has no damage" {
  expect find_entries(five_records()).map(entry => entry.at) == [0, 28, 56, 84, 112]
  expect messages(five_records()).is_empty()
}

test "damage to any byte of a record is reported at the record's first byte" {
  log = damaged(five_records(), [each(56..84)])
  expect numbers(log) == [0, 1, 3, 4]
  expect messages(log) == ["byte 56: damaged: 28 bytes can't be read", "byte 56: 1 record is lost"]
}

test "reading resumes after lost bytes" {
  whole = five_records()
  log = concat([whole[..40], whole[61..]])
  expect numbers(log) == [0, 3, 4]
  expect messages(log)
    == ["byte 28: damaged: 35 bytes can't be read", "byte 28: 2 records are lost"]
}

test "stray bytes between records lose nothing" {
  whole = five_records()
  log = concat([whole[..56], "TGM", whole[56..]])
  expect numbers(log) == [0, 1, 2, 3, 4]
  expect messages(log) == ["byte 56: damaged: 3 bytes can't be read"]
}

test "whole records that are missing or repeated are noticed" {
  whole = five_records()
  expect messages(concat([whole[..28], whole[56..]])) == ["byte 28: 1 record is lost"]
  expect messages(whole[56..]) == ["byte 0: 2 records are lost"]
  expect messages(concat([whole[..84], whole[56..]]))
    == ["byte 84: record 2 is here, where record 3 should be"]
}

test "records that are only repeated or swapped aren't called lost" {
  whole = five_records()
  expect messages(concat([whole[..112], whole[28..56], whole[112..]])) == [
    "byte 112: record 1 is here, where record 4 should be",
    "byte 140: record 4 is here, where record 2 should be",
  ]
  expect messages(concat([whole[..28], whole[56..84], whole[28..56], whole[84..]])) == [
    "byte 28: record 2 is here, where record 1 should be",
    "byte 56: record 1 is here, where record 3 should be",
    "byte 84: record 3 is here, where record 2 should be",
  ]
}

test "a joined log's lost records aren't counted from the other log's end" {
  first = log_of([start(1, 0, :up), end(0, 1, 0, :up)])
  expect messages(concat([first, five_records()[84..]]))
    == ["byte 56: the log goes on after its end record"]
}

test "a log needs both its ends" {
  cut_short = "the log has no end record, so it may have been cut short"
  expect messages(five_records()[..112]) == ["byte 112: {cut_short}"]
  expect messages(five_records()[..113])
    == ["byte 112: damaged: 1 byte can't be read", "byte 112: {cut_short}"]
  expect messages([]) == ["byte 0: {cut_short}"]
  expect messages(log_of([sample(1), end(0, 1, 3, :up)]))
    == ["byte 0: the log doesn't begin with a start record"]
}

test "a record after the end is reported, even if its number fits" {
  log = log_of([start(1, 0, :up), end(0, 1, 0, :up), sample(1), end(0, 1, 1, :up)])
  expect messages(log) == ["byte 56: the log goes on after its end record"]
}
