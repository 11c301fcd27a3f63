import system { FakeDisk }
import ./fixtures { Line, game_of, layouts, ledger_of, threats_of, written }
import ./game_file
import ./strategy { Strategy }
import ./strategy_writer

with Fs, Disk, FileInfo, FileControl = FakeDisk.new()

fn read_plainly(game: Game, text: [u8]) -> Strategy? {
  strategy_reader.read(game, text) catch _ { none }
}

// Like the plain reader, it returns none if a state is listed twice.
fn read_as_ledger(game: Game, text: [u8], sizes: Sizes) -> Strategy? {
  Fs.files["strategy"] = copy text
  ledger = read(game, io.open("strategy"), sizes) catch _ { return none }
  expect ledger.sets.all(set => set.is_sorted())
  strategy = ledger.plain()
  if strategy.state_count() == ledger.state_count() { strategy } else { none }
}

test "the quick reader reads what was written, in any order and however it's divided" (
  lines: List<Line>,
  portion: u16,
  is_grouped: Bool,
  has_aids: Bool,
) {
  (description, _) = each(layouts)
  game = game_of(description, has_aids)
  base_bits = usual_base_rows(game.well) * game.well.width
  threats = threats_of(game, base_bits, lines)
  strategy: Strategy = if is_grouped {
    ledger_of(threats, base_bits).plain()
  } else {
    :dealer(threats)
  }

  text = written(add => strategy_writer.write(game, strategy, add))
  expect read_as_ledger(game, text, Sizes { portion: portion % 2000 + 1, buffer: 600 }) == strategy
}

const tidy = """
  dealer strategy
  at #.../..../.#.. 10 deal O within 21
  at #.../..../.##. 10 deal O within 21
  at #.../...#/.##. 10 deal O within 21
  at #.../...#/#.#. 10 deal O within 21
  at .#../#.#. 10 deal O within 21
  at .#../#..# 10 deal O within 21
  at ...# 10 deal O within 21
  at ..## 10 deal O within 21
  # The comment at the end makes the lines before it candidates for the comparison.

  """

fn game_for_tidy() -> Game {
  game_file.read("well 4 x 5\npieces OS\ndeal cycle OSOSOSOSOSOS")
}

test "with any byte damaged, the quick reader reads what the plain reader does" {
  set_time_limit(120s)
  game = game_for_tidy()
  for position in 0..tidy.size {
    for byte in "#./-01S \n".bytes {
      var text = copy tidy.bytes
      text[position] = byte
      expect read_as_ledger(game, text, Sizes { buffer: 1000 }) == read_plainly(game, text)
    }
  }
}

test "spacing, line endings and the cuts between portions make no difference" {
  game = game_for_tidy()
  text = each(
    tidy,
    tidy.replace("\n", "\r\n"),
    tidy.replace(" ", "  "),
    tidy.replace("\nat", "\n at"),
    tidy.replace("\nat #", "\n\n# A comment.\nat #"),
    tidy.cut_text("\n#").0,
  )

  expected = read_plainly(game, tidy)
  expect expected?.state_count() == 8
  for portion in 1..100 {
    expect read_as_ledger(game, text, Sizes { portion, buffer: 150 }) == expected
  }
}

test "the quick reader refuses a file that it can't make into a ledger" {
  text =
    each("", "# No heading.\n", "survival strategy\n", "{tidy}#{"x".repeat(200)}\n", "{tidy}{tidy}")
  expect read_as_ledger(game_for_tidy(), text, Sizes { portion: 64, buffer: 150 }) is none
}
