import ./model

fn offered(dealer: Dealer, memory: Memory) -> List<u8> {
  var pieces = List<u8>()
  each_piece(dealer.offers(memory), piece => pieces.push(piece))
  pieces
}

test "each rule offers what its history allows" (choices: [u8; 130]) {
  piece_count = each(2, 3, 7, max_pieces)
  rule = each(Rule.free, Rule.no_repeat, Rule.bag, Rule.cycle([1, 0, 0]), Rule.cycle([1]))
  dealer = Dealer { rule, piece_count }
  var memory: Memory = 0, history = List<u8>()
  for choice in choices {
    allowed = model.next_pieces(rule, piece_count, history)
    expect offered(dealer, memory) == allowed
    piece = allowed[choice % allowed.size]
    expect dealer.may_offer(memory, piece)
    memory = dealer.after(memory, piece)
    history.push(piece)
    expect memory >> dealer.memory_bits() == 0
  }
}

test "a bag of one piece is refilled every time" {
  dealer = Dealer { rule: :bag, piece_count: 1 }
  expect dealer.offers(0) == 1 and dealer.after(0, 0) == 0 and dealer.memory_bits() == 0
}

test "a rule that would run out of pieces is refused" {
  expect not can_deal(each(Rule.no_repeat, Rule.cycle([]), Rule.cycle([0, 1])), 1)
}
