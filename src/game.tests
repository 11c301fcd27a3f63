import ./game_file

test "a piece that's kept back stays in its bag, and is dealt when it's the last" {
  (o, i, x) = (u8(0), u8(1), u8(2))
  plain = game_file.read("well 4 x 4\npieces OI\npiece x #\ndeal bag")
  game = Game { ..plain, mercy: Mercy { pieces: 1 << i, above: 1 } }
  expect game.offers(start) == 0b111

  high = game.after(start, o, Choice { placement: 0 }) else panic("it fits")
  expect game.may_offer(high, x) and not game.may_offer(high, i) and not game.may_offer(high, o)
  expect game.offers(State { ..high, stack: 0b0011 }) == 0b110
  expect game.offers(game.after(high, x, Choice { placement: 0 }) else panic("it fits")) == 1 << i
}
