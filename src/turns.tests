import tasks
import ./helpers { at }

// Takes a turn that lasts this long.
fn price_for(period: Duration) {
  _turn = wait_for_turn()
  _ = tasks.sleep(period)
}

// Returns how long the next turn has to wait, in tenths of a second, since a sleep may run over.
fn tenths_to_wait() -> Int {
  asked = Clock.monotonic()
  turn = wait_for_turn()
  (turn.started - asked).ms() / 100
}

test "pricing doesn't wait if no desk is waiting" {
  price_for(1s)
  expect tenths_to_wait() == 0
}

test "a waiting desk gets as long as the last turn took, but can't save up earlier ones" {
  price_for(5s)
  price_for(1050ms)
  _ = Turns.add_desk()
  expect tenths_to_wait() == 10
  expect tenths_to_wait() == 0
}

test "pricing goes on as soon as the last desk has caught up" {
  price_for(5s)
  tickets = [Turns.add_desk(), Turns.add_desk()]
  (waited, _) = tasks.all(tenths_to_wait, () => {
    for ticket in tickets {
      _ = tasks.sleep(1s)
      Turns.remove_desk(ticket)
    }
  })

  expect waited == 20
}

test "the turns of several screens add up while a desk is waiting" {
  var ledger = Ledger {}
  _ = ledger.add_desk()
  ledger.charge(at(0), at(1))
  ledger.charge(at(1), at(3))
  expect ledger.owed_until() == at(6)
}
