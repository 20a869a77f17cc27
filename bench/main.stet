// Times a million rows at a rate of 1%, as one batch and one at a time.
import audit_sampling { Field, Sampler, Secret }
import extra/timing

data Order { id: Int, region: Text, token: List<u8> }

fn main() {
  sampler = Sampler.new(Secret.from_bytes(Random.bytes(16)), 10_000)
  orders = List.filled_by(1_000_000, id => Order {
    id,
    region: "eu-{id % 1000}",
    token: List.filled(16, u8.wrap(id)),
  })

  batches = timing.inputs_with_size([orders], "rows", batch => batch.size)

  report = timing.run(timing.Options { time_per_case: 2s, rounds: 20 }, (edit bench) => {
    bench.time(
      "batch, 1 field",
      batches,
      batch => sampler.sample(batch, order => [:int(order.id)]).chosen,
    )
    bench.time("batch, 3 fields", batches, batch => sampler.sample(batch, order_key).chosen)
    bench.time(
      "singly, 3 fields",
      batches,
      batch => batch.count(order => sampler.selects(order_key(order))),
    )
  })

  Console.print(report.text())
}

fn order_key(order: Order) -> List<Field> {
  [:int(order.id), :text(order.region), :bytes(order.token)]
}
