import ./fixtures { ledger_of, room_for_two, stalling, threats_in_stalling, with_hand }
import ./game_file
import ./mercy { Mercy }
import ./model { Sample }
import ./solver

fn threats_for(game: Game) -> Threats? {
  if solver.solve(game).plan.plain() is :dealer(threats) { threats } else { none }
}

test "a ledger says what its strategy says" (sample: Sample, rows: u8) {
  game = game_file.read(sample.description())
  threats = threats_for(game) else return
  ledger = ledger_of(threats, rows % game.well.height * game.well.width)
  expect ledger.surely_wins(game) and ledger.plain() == :dealer(threats)
  expect ledger.state_count() == threats.size
  for state, threat in threats { expect ledger.get(state) == threat }
}

type Damage = dropped | sooner | later | other_piece | other_memory

test "whatever one state is changed to, the two checks agree" {
  set_time_limit(120s)
  game = game_file.read(
    each(
      "well 4 x 4\npieces IOTSZJL\ndeal any",
      "well 3 x 5\npieces OSL\ndeal bag",
      "well 5 x 3\npieces SZ\ndeal cycle SZ",
    )
  )

  (base_rows, damage) = (each(0..3), each(Damage.all))
  right = threats_for(game) else panic("the dealer wins")
  for state, threat in right {
    var threats = right
    match damage {
      :dropped => threats.swap_remove(state)
      :sooner => threats[state].within -= 1
      :later => threats[state].within += 1
      :other_piece => threats[state].piece = (threat.piece + 1) % 8
      :other_memory => threats[State { ..state, memory: state.memory + 1 }] = threat
    }

    expect ledger_of(threats, base_rows * game.well.width).surely_wins(game)
      == (Strategy.dealer(threats).find_flaw(game) is none)
  }
}

test "a ledger that isn't laid out as it should be doesn't pass" {
  game = room_for_two()
  var ledger = ledger_of(threats_for(game) else panic("the dealer wins"), 6)
  expect ledger.surely_wins(game)

  // The first page has the start, and the two ways to put one square in.
  expect ledger.sets[0] == [0, 0o33, 0o66] and ledger.pages[start].span_count == 2
  match each(0..10) {
    0 => ledger.sets.push([2, 1])
    1 => ledger.sets.push([1, 1])
    2 => ledger.sets.push([0o70])
    3 => ledger.sets.push([0o100])
    4 => ledger.pages[State { stack: 0o3301, memory: 0 }] = ledger.pages.value_at(1)
    5 => ledger.sets.pop()
    6 => ledger.spans.pop()
    7 => ledger.spans[0].end = 0
    8 => ledger.sets[0].push(0o67)
    else => ledger.base_bits = 7
  }

  expect not ledger.surely_wins(game)
}

// The plain check has nothing against such states, but no file could list them.
test "a ledger with cells outside the well doesn't pass" {
  game = room_for_two()
  var threats = threats_for(game) else panic("the dealer wins")
  expect ledger_of(threats, 12).surely_wins(game) and not ledger_of(threats, 15).surely_wins(game)

  threats[State { stack: 0o20000, memory: 0 }] = Threat { piece: 0, within: 1 }
  expect Strategy.dealer(threats).find_flaw(game) is none
  expect not ledger_of(threats, 6).surely_wins(game)
}

test "a ledger's number may stay the same if nothing drops, and its hands have to suit the game" {
  var threats = threats_in_stalling()
  expect ledger_of(threats, 2).surely_wins(stalling())

  match each(0..3) {
    0 => threats[with_hand([1], 1)].within = 2
    1 => threats.swap_remove(with_hand([1], 1))
    else => threats[with_hand([1], 2)] = Threat { piece: 1, within: 1 }
  }

  expect not ledger_of(threats, 2).surely_wins(stalling())
}

test "the two checks agree on mercy, whether it begins in the base or in the top" {
  plain = game_file.read("well 4 x 4\npieces IOTSZJL\ndeal {each("any", "bag")}")
  threats = threats_for(plain) else panic("the dealer wins")
  var verdicts = Set<Bool>()
  for base_rows in 0..=4 {
    ledger = ledger_of(threats, base_rows * 4)
    for pieces in 0..128 {
      for above in 0..=4 {
        game = Game { ..plain, mercy: Mercy { pieces: u64(pieces), above } }
        holds = Strategy.dealer(threats).find_flaw(game) is none
        expect ledger.surely_wins(game) == holds
        verdicts.add(holds)
      }
    }
  }

  expect verdicts.size == 2
}
