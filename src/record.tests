import codec

fn hex(number: u32, rolled: u32, event: Event) -> Text {
  codec.hex(Record { number, rolled, event }.encode())
}

// The expected bytes were made from FORMAT.md, by Python's struct and zlib.
test "each kind has the bytes that the format describes" {
  expect hex(7, 19, :sample(Reading { gauge: 56_500, cant: -1250 }))
    == "54474d000700000013000000b4dc00001efbffff000000000cb769a5"
  expect hex(258, 3, :equation(Equation { section: 2, back: 1_050_000, ahead: -5 }, :down))
    == "5447514402010000030000000200000090051000fbffffffa5e6e285"
  expect hex(0, 0, :start(Position { section: 1, milepost: 1_000_000 }, :up))
    == "5447535500000000000000000100000040420f000000000090141e18"
  expect hex(1, 2, :checkpoint(Position { section: 3, milepost: -4 }, :down))
    == "54474344010000000200000003000000fcffffff00000000047c2674"
  expect hex(1, 2, :end(Position { section: 3, milepost: 4 }, :up))
    == "544745550100000002000000030000000400000000000000799ef142"
  expect hex(1, 2, :reversal(:down)) == "54475244010000000200000000000000000000000000000000a735a9"
}

test "a record with any one bit flipped is refused" (record: Record) {
  for bit in 0..record_size * 8 {
    var bytes = record.encode()
    bytes[bit / 8] ^= u8(1) << (bit % 8)
    expect Record.decode(bytes) is none
  }
}

test "a right checksum doesn't excuse a wrong marker, kind, direction or unused field" {
  var bytes = Record { number: 1, rolled: 2, event: :reversal(:up) }.encode()
  bytes[each(0, 1, 2, 3, 12, 16, 20)] = 'x'
  bytes.store_le32(checked_size, crc.crc32(0, bytes[..checked_size]))
  expect Record.decode(bytes) is none
}
