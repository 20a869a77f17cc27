// Times draws, and checks what they pick. In the first, one total takes in 20,000 parts. The others
// have a million rows, at sizes and in orders that would make a simpler draw slow.
// test/million_rows.sh runs it.
import audit_sampling { Count, Draw, Field, Picked, Secret }

const row_count = 1_000_000
const part_count = 20_000

// A draw of this size has room for every row.
const ample_size = 1_000_000

// A million rows take about a second. This leaves room for a slow, busy machine.
const rows_time_limit = 10s

// The parts take some milliseconds, but many seconds if a join's time grows with the total's picks.
const parts_time_limit = 1s

// The draw order is by hash, so to a draw, rows that come by number are in no order. In the reverse
// of the draw order, every row is picked and pushes another out.
type Arrival = by_number | in_draw_order | in_reverse | all_one_key
type Feeding = as_one_batch | singly | by_joins

// A draw to time, and the rows that it has to pick.
data Trial {
  name: Text,
  size: Count,
  numbers: [Int],
  feeding: Feeding,
  picked_rows: [Int],
  time_limit: Duration,
}

type WrongOrSlow { time_limit: Duration }

WrongOrSlow is Shown {
  fn text(self) -> LogLine { "that draw was wrong, or took over {@time_limit}" }
}

fn key_of(number: Int) -> List<Field> { [:text("eu"), :int(number)] }

fn draw_of(secret: Secret, size: Count, numbers: [Int], feeding: Feeding) -> Draw<Int> {
  var draw = Draw<Int>.new(secret, size, 0)
  match feeding {
    :as_one_batch => draw.feed(numbers, key_of)
    :singly => for batch in numbers.chunks(1) { draw.feed(batch, key_of) }
    :by_joins => for batch in numbers.chunks(1) {
      var part = Draw<Int>.new(secret, size, 0)
      part.feed(batch, key_of)
      draw.join(part)
    }
  }

  draw
}

fn run(secret: Secret, trial: Trial) {
  started = Clock.monotonic()
  picked = draw_of(secret, trial.size, trial.numbers, trial.feeding).picked()
  took = Clock.monotonic() - started
  Console.print("size {trial.size}, {trial.name}, {trial.feeding.name}: {took.ms()} ms")

  rows = trial.picked_rows
  expected = Picked {
    rows: copy rows,
    seen: trial.numbers.size,
    chosen: rows.size,
    keys: Set.of(rows).size,
  }

  if picked != expected or took > trial.time_limit {
    fail WrongOrSlow { time_limit: trial.time_limit }
  }
}

fn main() {
  secret = Secret.from_bytes(Random.bytes(16))
  by_number = List.filled_by(row_count, number => number)
  draw_order = draw_of(secret, ample_size, by_number, :as_one_batch).picked().rows
  if draw_order.sorted() != by_number {
    panic("a draw with room for every row lost or repeated one")
  }

  run(secret, Trial {
    name: "{part_count} parts",
    size: ample_size,
    numbers: by_number[..part_count],
    feeding: :by_joins,
    picked_rows: draw_order.filter(number => number < part_count),
    time_limit: parts_time_limit,
  })

  for size in [60, row_count / 2, 1_000_000_000_000] {
    for arrival in Arrival.all {
      numbers = match arrival {
        :by_number => copy by_number
        :in_draw_order => copy draw_order
        :in_reverse => draw_order.reversed()
        :all_one_key => List.filled(row_count, 7)
      }

      picked_rows = if arrival is :all_one_key { numbers[..] } else { draw_order.first_items(size) }
      for feeding in Feeding.all {
        run(secret, Trial {
          name: arrival.name,
          size,
          numbers,
          feeding,
          picked_rows,
          time_limit: rows_time_limit,
        })
      }
    }
  }
}
