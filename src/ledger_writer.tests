import file_changes
import system { FakeDisk }
import ./game { fits_in_a_word }
import ./game_file
import ./hand { Aids, hand_of }
import ./ledger { ledger_of }
import ./strategy { Threat, Threats }

with Fs, Disk, FileInfo, FileControl = FakeDisk.new()

// Each is a game and the rows of its base.
pub const layouts: List<(Text, Int)> = [
  ("well 4 x 8\npieces IOT\ndeal any", 3),
  ("well 6 x 8\npieces IOT\ndeal cycle IOTTOIIOTTOI", 3),
  ("well 1 x 60\npieces IOT\ndeal no-repeat", 9),
  ("well 2 x 30\npieces IOT\ndeal bag", 9),
  ("well 18 x 3\npieces IOT\ndeal bag", 1),
  ("well 30 x 2\npieces IOT\ndeal any", 0),
]

// The game gets aids only if it has room for them.
pub fn game_of(description: Str, has_aids: Bool) -> Game {
  game = game_file.read(description)
  aids = Aids { preview: 2, has_hold: true }
  if not has_aids { return game }
  Game { ..game, aids: if fits_in_a_word(game.well, game.dealer, aids) { aids } else { Aids {} } }
}

pub data Line { top: u8, base: u32, memory: u8, piece: u8, within: u32 }

// The strategy needn't win. Its states have only a few tops, one of which is empty.
pub fn threats_of(game: Game, base_bits: Int, lines: [Line]) -> Threats {
  Map.of(lines, line => {
    top = [u64(0), 1 << 62, 0x9e37_79b9_7f4a_7c15][line.top % 3]
      >> (64 - game.well.cell_count() + base_bits)
    state = State {
      stack: (top << base_bits) | (line.base & ((u64(1) << base_bits) - 1)),
      memory: u64(line.memory % 2) * game.dealer.last_memory(),
      hand: if game.aids.has_hold and line.memory >= 128 {
        hand_of([2, 0], 1)
      } else {
        hand_of([])
      },
    }

    (
      state,
      Threat { piece: line.piece % 3, within: if line.piece < 128 { 7 } else { line.within } },
    )
  })
}

test "the text is what the plain writer makes" (
  lines: List<Line>,
  is_divided: Bool,
  has_aids: Bool,
) {
  (description, base_rows) = each(layouts)
  game = game_of(description, has_aids)
  base_bits = base_rows * game.well.width
  ledger = ledger_of(threats_of(game, base_bits, lines), base_bits)

  buffer_lines = if is_divided { 1 } else { default_buffer_lines }
  var text = List<u8>(), expected = List<u8>()
  write(game, ledger, bytes => text.extend(bytes), buffer_lines)
  strategy_writer.write(game, ledger.plain(), line => expected.extend(line))
  expect text.utf8_lossy() == expected.utf8_lossy()

  file_changes.save_by_writer(
    "saved",
    (edit out) => write_to(game, ledger, edit out, _ => {}, buffer_lines),
  )
  expect Fs.files["saved"] == expected
}

test "nothing is lost between batches" {
  game = game_file.read("well 4 x 4\npieces O\ndeal any")
  states =
    List.filled_by(each(15, 16, 17, 32, 40), top => State { stack: u64(top) << 8, memory: 0 })
  ledger = ledger_of(Map.of(states, state => (state, Threat { piece: 0, within: 1 })), 8)
  var text = List<u8>(), expected = List<u8>()
  write(game, ledger, bytes => text.extend(bytes), 1)
  strategy_writer.write(game, ledger.plain(), line => expected.extend(line))
  file_changes.save_by_writer("saved", (edit out) => write_to(game, ledger, edit out, _ => {}, 1))
  expect text == expected and Fs.files["saved"] == expected
}
