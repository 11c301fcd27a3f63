// A slow and obvious version of the game, which the real code is tested against. It calls none of
// that code.
import ./dealer { Rule }

// The pieces that may come next, from the whole history of those that were dealt.
pub fn next_pieces(rule: Rule, piece_count: Int, history: [u8]) -> List<u8> {
  all = List.filled_by(piece_count, piece => u8(piece))
  match rule {
    :free => all
    :no_repeat => all.filter(piece => history.last() != piece)
    :bag => all.filter(piece => not history.last_items(history.size % piece_count).has(piece))
    :cycle(order) => [order[history.size % order.size]]
  }
}
