// Rings for the other tests to start from.
import ./layout { Header }
import ./writer { Event, Writer }

pub fn empty_ring(capacity: layout.Capacity = 256) -> Writer {
  Writer(Header { id: 7, capacity, name: "test".bytes }, 0xa)
}

pub fn event(message: [u8]) -> Event { Event { thread: 3, micros: 1500, message } }

// Writes records of 40 bytes, so a ring of 256 holds six of them and has 16 bytes free.
pub fn write_records(edit ring: Writer, count: Size) {
  for _ in 0..count {
    ring.write(event("message {ring.next_sequence.zero_pad(4).last_bytes(4)}".bytes))
  }
}

pub fn ring_after(count: Size, capacity: layout.Capacity = 256) -> Writer {
  var ring = empty_ring(capacity)
  write_records(edit ring, count)
  ring
}

pub fn net_ring(capacity: layout.Capacity = 256) -> Writer {
  Writer(Header { id: 4, capacity, name: "net".bytes }, 0xa)
}

pub fn write_message(edit ring: Writer, micros: Int, message: Str) {
  ring.write(Event { thread: 1, micros, message: message.bytes })
}

// Each event is a thread, a time and a message.
pub fn write_events(edit ring: Writer, events: [(u16, Int, Str)]) {
  for (thread, micros, message) in events {
    ring.write(Event { thread, micros, message: message.bytes })
  }
}

pub fn opened_then(micros: Int, message: Str, name: [u8] = "net", thread: u16 = 1) -> Writer {
  var ring = net_ring()
  ring.header.name = name
  write_events(edit ring, [(1, 516, "open"), (thread, micros, message)])
  ring
}

// Stops the thread after the first `size` bytes of its message.
pub fn write_unfinished(edit ring: Writer, unfinished: Event, size: Size) {
  slot = ring.reserve(unfinished)
  ring.begin(slot)
  ring.fill(slot, size)
}

// Leaves a gap where records of 32 bytes belong.
pub fn lose_records(edit ring: Writer, count: Size) {
  for _ in 0..count { _ = ring.reserve(event("lost".bytes)) }
}

// Writes a record of 64 bytes, the largest that a ring of 256 can have.
pub fn send_part(edit ring: Writer, micros: Int, number: Int) {
  write_message(edit ring, micros, "send part {number}".pad_end(36, '.'))
}

// Each session has one record, none follows another, and both pointers are lost.
pub fn tie_of_sessions(count: Size, thread: u16) -> Writer {
  var ring = empty_ring(count * 28)
  for session in 0..count {
    ring.restart(u32(session))
    ring.next_sequence = 1
    ring.write(Event { thread, micros: 0, message: [] })
  }

  (ring.header.head, ring.header.tail) = (1, 1)
  ring
}

pub fn zeros(size: Size) -> List<u8> { List.filled(size, u8(0)) }

pub fn with_byte(take image: List<u8>, at: Size, byte: u8) -> List<u8> {
  image[at] = byte
  image
}

// The ring's image, in which the second letter of its name has become an a.
pub fn misnamed(writer: Writer) -> List<u8> { with_byte(writer.image(), 17, 'a') }
