import ./game_file
import ./model { Sample }
import ./solver

// Gives each top a page of its own.
pub fn ledger_of(threats: Threats, base_bits: BaseBits) -> Ledger {
  var ledger = Ledger { base_bits, tops: Map(), pages: [] }
  for state, threat in threats {
    top = State { ..state, stack: state.stack & ~ledger.base_cells() }
    page = ledger.tops.get_or_insert(top, u32(ledger.tops.size))
    ledger.pages.grow_to(page + 1, [])
    ledger.pages[page].push(entry_of(state.stack & ledger.base_cells(), threat))
  }

  for edit page in ledger.pages { page.sort() }
  ledger
}

fn threats_for(game: Game) -> Threats? {
  if solver.solve(game).plan.plain() is :dealer(threats) { threats } else { none }
}

test "a ledger says what its strategy says" (sample: Sample, rows: u8) {
  game = game_file.read(sample.description())
  threats = threats_for(game) else return
  ledger = ledger_of(threats, rows % game.well.height * game.well.width)
  expect ledger.surely_wins(game) and ledger.plain() == :dealer(threats)
  expect ledger.state_count() == threats.size
  for state, threat in threats { expect ledger.get(state) == threat }
}

type Damage = dropped | sooner | later | other_piece | other_memory

test "whatever one state is changed to, the two checks agree" {
  set_time_limit(120s)
  game = game_file.read(
    each(
      "well 4 x 4\npieces IOTSZJL\ndeal any",
      "well 3 x 5\npieces OSL\ndeal bag",
      "well 5 x 3\npieces SZ\ndeal cycle SZ",
    )
  )

  (base_rows, damage) = (each(0..3), each(Damage.all))
  right = threats_for(game) else panic("the dealer wins")
  for state, threat in right {
    var threats = right
    match damage {
      :dropped => threats.swap_remove(state)
      :sooner => threats[state].within -= 1
      :later => threats[state].within += 1
      :other_piece => threats[state].piece = (threat.piece + 1) % 8
      :other_memory => threats[State { ..state, memory: state.memory + 1 }] = threat
    }

    expect ledger_of(threats, base_rows * game.well.width).surely_wins(game)
      == (Strategy.dealer(threats).find_flaw(game) is none)
  }
}

test "a ledger that isn't laid out as it should be doesn't pass" {
  game = game_file.read("well 3 x 4\npieces O\ndeal any")
  var ledger = ledger_of(threats_for(game) else panic("the dealer wins"), 6)
  expect ledger.surely_wins(game)

  threat = Threat { piece: 0, within: 9 }
  match each(0..7) {
    0 => ledger.pages[0].reverse()
    1 => ledger.pages[0].push(entry_of(0o66, threat))
    2 => ledger.pages[0].push(entry_of(0o70, threat))
    3 => ledger.pages[0].push(entry_of(0o100, threat))
    4 => ledger.tops[State { stack: 0o3301, memory: 0 }] = 1
    5 => ledger.pages.pop()
    else => ledger.base_bits = 7
  }

  expect not ledger.surely_wins(game)
}
