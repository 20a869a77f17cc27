// Times draws of a million rows, at sizes and in orders that would make a simpler one slow, and
// checks what they pick. test/million_rows.sh runs it.
import audit_sampling { Count, Draw, Field, Picked, Secret }

const row_count = 1_000_000

// A run takes about a second. This leaves room for a slow, busy machine.
const time_limit = 10s

// In the reverse of the draw order, every row is picked and pushes another out.
type Arrival = shuffled | in_draw_order | in_reverse | all_one_key
type Feeding = as_one_batch | singly | by_joins

fn key_of(number: Int) -> List<Field> { [:text("eu"), :int(number)] }

fn draw_of(secret: Secret, size: Count, numbers: [Int], feeding: Feeding) -> Draw<Int> {
  var draw = Draw<Int>.new(secret, size, 0)
  match feeding {
    :as_one_batch => draw.feed(numbers, key_of)
    :singly => for batch in numbers.chunks(1) { draw.feed(batch, key_of) }
    :by_joins => for batch in numbers.chunks(1) {
      var part = Draw<Int>.new(secret, size, 0)
      part.feed(batch, key_of)
      draw.join(part)
    }
  }

  draw
}

// This takes some milliseconds, but many seconds if a join's time grows with the total's picks.
fn joins_are_quick(secret: Secret) -> Bool {
  numbers = List.filled_by(20_000, number => number)
  started = Clock.monotonic()
  picked = draw_of(secret, row_count, numbers, :by_joins).picked()
  took = Clock.monotonic() - started
  Console.print("one total, {numbers.size} parts: {took.ms()} ms")
  picked.chosen == numbers.size and took < 1s
}

fn main() -> u8 {
  secret = Secret.from_bytes(Random.bytes(16))
  if not joins_are_quick(secret) {
    Log.line("those joins were wrong, or took over a second")
    return 1
  }

  shuffled = List.filled_by(row_count, number => number)
  draw_order = draw_of(secret, row_count, shuffled, :as_one_batch).picked().rows

  for size in [60, row_count / 2, 1_000_000_000_000] {
    for arrival in Arrival.all {
      numbers = match arrival {
        :shuffled => copy shuffled
        :in_draw_order => copy draw_order
        :in_reverse => draw_order.reversed()
        :all_one_key => List.filled(row_count, 7)
      }

      rows = if arrival is :all_one_key { numbers[..] } else { draw_order.first_items(size) }
      keys = if arrival is :all_one_key { 1 } else { rows.size }
      expected = Picked { rows: copy rows, seen: row_count, chosen: rows.size, keys }

      for feeding in Feeding.all {
        started = Clock.monotonic()
        picked = draw_of(secret, size, numbers, feeding).picked()
        took = Clock.monotonic() - started
        Console.print("size {size}, {arrival.name}, {feeding.name}: {took.ms()} ms")

        if picked != expected or took > time_limit {
          Log.line("that draw was wrong, or took over {time_limit}")
          return 1
        }
      }
    }
  }

  0
}
