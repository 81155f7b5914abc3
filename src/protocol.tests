fn body_of(words: Str) -> Body { (parse("1 {words}") else panic("it has an id")).body }

test "each number is taken up to the ends of its range, and no further" {
  (pattern, low, high) = each(
    ("move # 0", -5_000, 5_000),
    ("move 0 #", -1_000, 5_000),
    ("pay bow_bank #", 1, 40_000),
    ("haul stern_river #", 1, 40_000),
    ("level #", 0, 6_000),
    ("current # 0", 0, 3_000),
    ("current 0 #", -180, 180),
    ("holding bow_river #", 0, 1_000_000),
    ("length stern_bank #", 10_000, 60_000),
    ("advance #", 1, 60),
  )
  for n in [low, high] { expect body_of(pattern.replace("#", "{n}")) is :change(_) }

  for bad in ["{low - 1}", "{high + 1}", "1.5", "x", "9".repeat(30)] {
    expect body_of(pattern.replace("#", bad)) == :invalid(:bad_argument)
  }
}

expect body_of("pay port 10") == :invalid(:bad_argument)
expect body_of("relay bow_bank") == :change(:command(:relay(:bow_bank)))
expect body_of("relay bow_bank stern_bank") == :invalid(:bad_argument)
expect body_of("move 1") == :invalid(:unknown_command)
expect body_of("") == :invalid(:unknown_command)
expect parse(" 12  stop\r\n") == Request { id: 12, body: :change(:command(:stop)) }
expect parse("") is none and parse("-1 stop") is none and parse("9223372036854775808 stop") is none

test "a request that isn't UTF-8 is refused, and not ignored" {
  expect parse(concat(["7 haul bow_bank 1", [0xb5]]))
    == Request { id: 7, body: :invalid(:bad_argument) }
}

test "whatever follows an id, the request is answered under that id" (id: u32, rest: List<u8>) {
  expect parse(concat(["{id} ", rest])) is some(request) and request.id == Int(id)
}

test "no datagram upsets the parser" (datagram: List<u8>) { _ = parse(datagram) }
