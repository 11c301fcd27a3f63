// Decides a game.
import ./dealer { each_piece }
import ./explore
import ./game { start }
import ./packed { Packed, Word }

// Every state that any dealing and any play can lead to.
pub fn reachable_states(game: Packed, limit: Int) -> List<Word> {
  explore.reachable(game.pack(start), limit, (state, edit lane) => {
    opened = game.open(state)
    each_piece(game.offers(opened), piece => {
      game.each_move(opened, piece, move => lane.reach(move.next))
    })
  })
}
