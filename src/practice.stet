// Makes rings with known damage. Each answer comes from what the writer did, not from the reader.
import random { Rng }
import ./layout { Capacity, Header }
import ./records
import ./writer { Event, Held, Writer }

pub table Damage | story: Str {
  undamaged      | "nothing is wrong"
  mid_write      | "two threads hadn't committed their records"
  reservation    | "a thread had moved the pointers, but not begun its record"
  wrong_tail     | "the tail was overwritten"
  wrong_head     | "the head was overwritten"
  lost_pointers  | "both pointers were overwritten"
  stale_pointers | "the header was copied earlier than the records"
  stale_page     | "part of the ring was copied a lap earlier than the rest"
  overwritten    | "the oldest records were overwritten"
  flipped_bit    | "one bit of a message was flipped"
  restart        | "tracing restarted, and left an earlier session behind"
  tie            | "tracing restarted, and then its first record and both pointers were lost"
}

pub data Start { session: u32, sequence: u32 }

// `starts` is where a reader should say that the timeline starts.
pub data Example { image: List<u8>, starts: List<Start> }

const names: List<Text> = ["disk", "net", "scheduler", "cache", "auth"]
const verbs: List<Text> = ["open", "read", "write", "flush", "retry", "close", "time out"]
const nouns: List<Text> = ["block", "socket", "job", "lock", "connection"]

// A traced program.
type Program { rng: Rng, writer: Writer, micros: Int = 0 }

pub fn make(seed: u64, capacity: Capacity, damage: Damage) -> Example {
  var rng = random.new(seed)
  header = Header { id: u32.wrap(rng.next()), capacity, name: pick(edit rng, names).bytes }
  writer = Writer(header, u32.wrap(rng.next()))
  history_bytes = capacity + rng.below(capacity)

  var program = Program { rng, writer }
  program.run(history_bytes)
  starts = program.suffer(damage)
  Example { image: program.writer.image(), starts }
}

fn pick(edit rng: Rng, words: [Text]) -> Str { words[rng.below(words.size)] }

// The longest message has 25 bytes, so it fits the smallest ring.
fn Program.next_event(edit self) -> Event {
  @micros += @rng.between(1, 900)
  message = "{pick(edit @rng, verbs)} {pick(edit @rng, nouns)} {@rng.below(100_000)}"
  Event { thread: u16(@rng.between(1, 8)), micros: @micros, message: message.into_bytes() }
}

// Writes records until they add up to at least this many bytes.
fn Program.run(edit self, bytes: Int) {
  var written = 0
  while written < bytes {
    @writer.write(@next_event())
    written += @writer.held[@writer.held.size - 1].size
  }
}

// Does the damage, and returns where the timeline then starts.
fn Program.suffer(edit self, damage: Damage) -> List<Start> {
  capacity = @writer.header.capacity
  match damage {
    :undamaged => {}
    :mid_write => {
      @abandon_record()
      @run(1)
      @abandon_record()
    }
    :reservation => _ = @writer.reserve(@next_event())
    :wrong_tail => @writer.header.tail = @position_other_than(@writer.header.tail)
    :wrong_head => @writer.header.head = @position_other_than(@writer.header.head)
    :lost_pointers => @lose_pointers()
    :stale_pointers => {
      stale = copy @writer.header
      @run(@rng.between(1, capacity / 4))
      @writer.header = stale
    }
    :stale_page => @make_stale_page()
    :overwritten => {
      count = @rng.between(1, min(@writer.held.size / 2, 5))
      for i in 0..count { @overwrite(@writer.held[i]) }
      return [@start_at(count)]
    }
    :flipped_bit => {
      victim = @writer.held[@rng.below(@writer.held.size)]
      @writer.area[(victim.offset + records.prefix_size) % capacity] ^= u8(1) << @rng.below(8)
    }
    :restart => _ = @restart()
    :tie => {
      earlier = @restart()
      @overwrite(@writer.held[0])
      @lose_pointers()
      return [earlier, @start_at(1)]
    }
  }

  [@start_at(0)]
}

fn Program.start_at(self, index: Size) -> Start {
  Start { session: @writer.session, sequence: @writer.held[index].sequence }
}

fn Program.abandon_record(edit self) {
  slot = @writer.reserve(@next_event())
  @writer.begin(slot)
  @writer.fill(slot, @rng.between(0, slot.event.message.size))
}

fn Program.position_other_than(edit self, pointer: u32) -> u32 {
  capacity = @writer.header.capacity
  u32((Int(pointer) + 4 * @rng.between(1, capacity / 4 - 1)) % capacity)
}

// The top bit puts them outside any ring.
fn Program.lose_pointers(edit self) {
  @writer.header.head = u32.wrap(@rng.next()) | 0x8000_0000
  @writer.header.tail = u32.wrap(@rng.next()) | 0x8000_0000
}

fn Program.overwrite(edit self, victim: Held) {
  @writer.store(victim.offset, @rng.bytes(victim.size))
}

// Puts back what lay under some of the middle records a lap ago.
fn Program.make_stale_page(edit self) {
  earlier = copy @writer.area
  @run(earlier.size)

  count = min(@writer.held.size / 2, 8)
  first = @rng.between(1, @writer.held.size - count - 1)
  for i in first..first + count {
    victim = @writer.held[i]
    stale = List.filled_by(victim.size, at => earlier[(victim.offset + at) % earlier.size])
    @writer.store(victim.offset, stale)
  }
}

// Begins a session of at least two records, and returns the oldest that survives of the last one.
fn Program.restart(edit self) -> Start {
  session = @writer.session
  var earlier = copy @writer.held, free = @writer.area.size - @writer.used
  @writer.restart(session ^ u32(@rng.between(1, 0xffff_ffff)))
  @micros = 0
  @run(1)
  @run(@rng.between(1, @writer.area.size / 4))

  for record in earlier {
    if free >= @writer.used { return Start { session, sequence: record.sequence } }
    free += record.size
  }

  panic("the new session is too short to overwrite all of the old one")
}
