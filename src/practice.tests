import ./records { Ring }
import ./recovery
import ./report { report_on }

type Words = Int where 64 <= it <= 600

// Reads an example as a scan would, and returns the starts that it finds and its report.
fn solve(example: Example) -> (Set<Start>, Text) {
  :header(header) = layout.parse_header(example.image) else panic("the header is never damaged")
  ring = Ring { header, area: example.image[layout.header_size..] }
  recovered = recovery.recover(ring)
  firsts = recovered.readings.map(reading => recovered.records[reading.from])
  starts = Set.of(firsts.map(first => Start { session: first.session, sequence: first.sequence }))
  (starts, report_on(ring, :summary))
}

// What the report has to say about each kind of damage.
table symptom(damage: Damage) -> Str {
  :undamaged      => "the tail, the head and the records"
  :mid_write      => "committed, 2 unfinished\n"
  :reservation    => "bytes were reserved"
  :wrong_tail     => "? tail"
  :wrong_head     => "? head"
  :lost_pointers  => "the records alone"
  :stale_pointers => "? head"
  :stale_page     => "?   gap of"
  :overwritten    => "? tail"
  :flipped_bit    => "committed, 1 corrupt\n"
  :restart        => "~ leftovers"
  :tie            => "? AMBIGUOUS"
}

test "the reader finds each example's answer, and its damage" (seed: u64, words: Words) {
  for damage in Damage.all {
    example = make(seed, words * 4, damage)
    (starts, text) = solve(example)
    expect starts == Set.of(example.starts)
    expect text.contains(symptom(damage))
    expect text.lines().any(line => line.starts_with("?")) == (damage is not :undamaged | :restart)
  }
}
