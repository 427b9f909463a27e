// Keeps some of the listener's connections for the desks. A client that hasn't signed in needs a
// seat, and there are fewer seats than connections.

pub shared port Seats = Seating { occupy, vacate }

// `taken` has the ticket of each client that has a seat.
pub type Seating { connections: Size, desks: Size, taken: Set<Int> = Set(), last_ticket: Int = 0 }
  // However many clients have seats, each desk is left two connections, or else they're left half.
  claim @connections - @taken.size >= 2 * @desks or @connections - @taken.size >= @connections / 2

pub fn Seating.new(connections: Size, desks: Size) -> Seating { Seating { connections, desks } }

fn Seating.occupy(edit self) -> Seat? {
  // Nobody is refused unless the rest of the connections are kept for the desks.
  claim if result is none {
    @connections - @taken.size <= 2 * @desks and 2 * (@connections - @taken.size) <= @connections
  }

  kept = min(2 * @desks, @connections / 2)
  if @taken.size >= @connections - kept { return none }
  @last_ticket += 1
  @taken.add(@last_ticket)
  Seat { ticket: @last_ticket }
}

fn Seating.vacate(edit self, ticket: Int) { @taken.swap_remove(ticket) }

// A seat is free again once this is dropped, even if its connection ends in a panic.
pub unique type Seat { ticket: Int } cleanup Seats.vacate(ticket)

pub fn take_free() -> Seat? { Seats.occupy() }
