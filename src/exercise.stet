// Lays practice rings out in a dump, among other memory, and writes the answer key.
import random { Rng }
import ./layout { Capacity }
import ./practice { Damage, Example }

const page_size = 4096

// The rings take their damage from `damages` in turn, or at random if it's empty.
pub data Plan { seed: u64, rings: Size, capacity: Capacity, gap: Size, damages: List<Damage> }

// Passes the dump to `add` in pieces, and returns the answer key.
pub fn write_dump<E>(plan: Plan, add: fn([u8]) fails E) -> Text {
  var rng = random.new(plan.seed), key = "seed {plan.seed}\n", at = 0
  for i in 0..plan.rings {
    write_filler(edit rng, plan.gap, add)
    at += plan.gap

    damage = if plan.damages.is_empty() {
      Damage.all[rng.below(Damage.all.size)]
    } else {
      plan.damages[i % plan.damages.size]
    }

    example = practice.make(rng.next(), plan.capacity, damage)
    add(example.image)
    key.add("ring {i + 1} at 0x{at.hex(8)}: {answer(damage, example)}")
    at += example.image.size
  }

  write_filler(edit rng, plan.gap, add)
  key
}

fn answer(damage: Damage, example: Example) -> Text {
  var text = "{damage.name.replace("_", "-")}: {damage.story}\n"
  for start in example.starts {
    text.add("  start: #{start.sequence} of session {start.session.hex(8)}\n")
  }

  text
}

// Other memory is a mix of unused pages and noise.
fn write_filler<E>(edit rng: Rng, size: Size, add: fn([u8]) fails E) {
  for from in 0..size by page_size {
    count = min(page_size, size - from)
    add(if rng.chance(0.5) { rng.bytes(count) } else { List.filled(count, u8(0)) })
  }
}
