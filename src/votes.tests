// Tries every pair of pointers on a ring, and compares the votes with what a writer really does.
// The reader works out which pointers a reservation could have left. This makes each reservation.
import ./readings { Votes }
import ./recovery { recover }
import ./samples { empty_ring, event }
import ./writer { Writer }

data Start { sequence: u32, votes: Votes }

// The pointers after a reservation, and the oldest record that it spared.
data Reservation { tail: u32, head: u32, oldest: u32 }

fn possible_reservations(writer: Writer) -> List<Reservation> {
  List.filled_by(writer.max_message_size() + 1, size => {
    var next = copy writer
    _ = next.reserve(event(List.filled(size, u8(0))))
    Reservation { tail: next.header.tail, head: next.header.head, oldest: next.held[0].sequence }
  })
}

fn expected_starts(writer: Writer, possible: [Reservation], tail: u32, head: u32) -> List<Start> {
  oldest = writer.held[0].sequence
  same_tail = possible.filter(reservation => reservation.tail == tail)
  is_reserving = same_tail.any(reservation => reservation.head == head)
  is_tail_right = tail == writer.header.tail
  votes = Votes {
    tail: is_tail_right,
    head: head == writer.header.head or (is_reserving and is_tail_right),
    records: true,
  }

  first = Start { sequence: oldest, votes }
  if is_tail_right or same_tail.is_empty() { return [first] }

  // The tail is where a writer could have moved it, so the head decides.
  later = Start {
    sequence: same_tail[0].oldest,
    votes: Votes { tail: true, head: is_reserving, records: false },
  }

  if is_reserving { [later] } else if votes.head { [first] } else { [first, later] }
}

fn expect_right_votes(writer: Writer) {
  possible = possible_reservations(writer)
  var ring = writer.ring()

  // These include positions just past the ring, and some that aren't multiples of 4.
  pointers = List.filled_by(writer.area.size / 4 + 2, word => u32(word * 4))
    + [writer.header.tail + 1, (writer.header.head + 30) % u32(writer.area.size)]
    + possible.map(reservation => reservation.head + u32(writer.area.size)).first_items(1)

  for tail in pointers {
    for head in pointers {
      (ring.header.tail, ring.header.head) = (tail, head)
      recovered = recover(ring)
      starts = recovered.readings.map(reading => Start {
        sequence: recovered.timeline(reading)[0].sequence,
        votes: reading.votes,
      })

      expect (tail, head, starts) == (tail, head, expected_starts(writer, possible, tail, head))
    }
  }
}

fn ring_of(message_sizes: [Int]) -> Writer {
  var writer = empty_ring()
  for size in message_sizes { writer.write(event(List.filled(size, u8('x')))) }
  writer
}

// A record takes 28 to 64 bytes of these rings. Each has a record that's just at, just inside or
// just outside the reach of the shortest or the longest reservation.
test "the votes on rings at the edges of a reservation's reach" {
  free = each(0, 4, 24, 28, 32, 60, 64, 68)
  first = each(0, 4, 36)
  rest = 256 - free - (28 + first) - 4 * 28
  expect_right_votes(ring_of([first] + List.filled_by(4, i => (rest / 4 + i) / 4 * 4)))
}

type MessageSize = Int where 0 <= it <= 36
type MessageSizes = List<MessageSize> where 1 <= it.size <= 20

test "the votes on any ring of one session" (sizes: MessageSizes) {
  expect_right_votes(ring_of(sizes.map(size => Int(size))))
}
