// A ring's writer, as LAYOUT.md describes it, which can be stopped between its steps.
import ./layout { Header }
import ./records { Micros, Offset, Ring, prefix_size }

pub data Event { thread: u16, micros: Micros, message: List<u8> }

// The space that was reserved for a record, and the bytes that belong there.
pub data Slot { offset: Offset, sequence: u32, event: Event, bytes: List<u8> }

pub data Held { offset: Offset, size: Int, sequence: u32 }

pub data Writer {
  header: Header,
  area: List<u8>,
  session: u32,
  next_sequence: u32 = 0,
  lap: u8 = 0,
  held: Deque<Held> = Deque(),  // The records from the tail to the head.
  used: Int = 0,                // The bytes that they take.
}

pub fn Writer.new(header: Header, session: u32) -> Writer {
  Writer { header, area: List.filled(header.capacity, u8(0)), session }
}

pub fn Writer.ring(self) -> Ring { Ring { header: @header, area: @area } }

// The ring as a dump would hold it.
pub fn Writer.image(self) -> List<u8> { @header.encode() + @area }

pub fn Writer.max_message_size(self) -> Int {
  records.largest_size(@header.capacity) - records.min_length
}

// Starts a new session. The ring doesn't change until its first record is reserved.
pub fn Writer.restart(edit self, session: u32) {
  @session = session
  @next_sequence = 0
  @lap = 0
  @held = Deque()
  @used = 0
}

// Steps 1 and 2: moves the pointers, and writes nothing in the data area.
pub fn Writer.reserve(edit self, event: Event) -> Slot {
  require event.message.size <= @max_message_size()

  slot = Slot { offset: @header.head, sequence: @next_sequence, event, bytes: @encode(event) }
  @next_sequence = @next_sequence +% 1
  @held.push_back(Held { offset: slot.offset, size: slot.bytes.size, sequence: slot.sequence })
  @used += slot.bytes.size
  while @used > @header.capacity {
    oldest = @held.pop_front() else panic("one record can't overfill a ring")
    @used -= oldest.size
  }

  @header.tail = u32(@held[0].offset)
  @header.head = u32((slot.offset + slot.bytes.size) % @header.capacity)
  if @header.head < slot.offset { @lap = @lap +% 1 }
  slot
}

// Steps 3 and 4.
pub fn Writer.begin(edit self, slot: Slot) {
  @store(slot.offset + slot.bytes.size - 4, [0, 0, 0, 0])
  @store(slot.offset, slot.bytes[..prefix_size])
}

// Step 5, as far as the first `size` bytes of the message.
pub fn Writer.fill(edit self, slot: Slot, size: Size) {
  @store(slot.offset + prefix_size, slot.event.message[..size])
}

// Steps 5 and 6.
pub fn Writer.commit(edit self, slot: Slot) {
  @store(slot.offset + prefix_size, slot.bytes[prefix_size..])
}

pub fn Writer.write(edit self, event: Event) {
  slot = @reserve(event)
  @begin(slot)
  @commit(slot)
}

// Puts bytes in the data area, going on at its start if they reach its end.
pub fn Writer.store(edit self, offset: Size, bytes: [u8]) {
  from = offset % @area.size
  before_wrap = min(bytes.size, @area.size - from)
  @area[from..from + before_wrap].copy_from(bytes[..before_wrap])
  @area[..bytes.size - before_wrap].copy_from(bytes[before_wrap..])
}

// The bytes of the next record, once it's committed.
fn Writer.encode(self, event: Event) -> List<u8> {
  var bytes = List.filled(4, u8(0))
  bytes.put_le16(u16(records.min_length + event.message.size))
  bytes.put_le16(event.thread)
  bytes.put_le32(@session)
  bytes.put_le32(@next_sequence)
  bytes.extend(u64(event.micros).le_bytes()[..7])
  bytes.push(@lap)
  bytes.store_le32(0, records.begin_mark(@header.id, @header.head, bytes))
  bytes.extend(event.message)
  bytes.grow_to(bytes.size.round_up(4), 0)
  bytes.put_le32(records.commit_mark(bytes))
  bytes
}
