import file_changes
import system { FakeDisk }
import ./fixtures { Line, game_of, layouts, ledger_of, threats_of, written }
import ./game_file

with Fs, Disk, FileInfo, FileControl = FakeDisk.new()

// Both of this module's writers have to make what the plain writer does.
fn expect_the_plain_text(game: Game, ledger: Ledger, buffer_lines: Size) {
  expected = written(add => strategy_writer.write(game, ledger.plain(), add))
  expect written(add => write(game, ledger, add, buffer_lines)) == expected

  file_changes.save_by_writer(
    "saved",
    (edit out) => write_to(game, ledger, edit out, _ => {}, buffer_lines),
  )
  expect Fs.files["saved"] == expected.bytes
}

test "the text is what the plain writer makes" (
  lines: List<Line>,
  is_divided: Bool,
  has_aids: Bool,
) {
  (description, base_rows) = each(layouts)
  game = game_of(description, has_aids)
  base_bits = base_rows * game.well.width
  ledger = ledger_of(threats_of(game, base_bits, lines), base_bits)
  expect_the_plain_text(game, ledger, if is_divided { 1 } else { default_buffer_lines })
}

test "nothing is lost between batches" {
  game = game_file.read("well 4 x 4\npieces O\ndeal any")
  states =
    List.filled_by(each(15, 16, 17, 32, 40), top => State { stack: u64(top) << 8, memory: 0 })
  ledger = ledger_of(Map.of(states, state => (state, Threat { piece: 0, within: 1 })), 8)
  expect_the_plain_text(game, ledger, 1)
}
