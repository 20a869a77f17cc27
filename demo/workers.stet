import audit_sampling { Count, Draw, Field, Picked, Rate, Secret }
import cores

data Order { region: Text, number: Int }

fn order_key(order: Order) -> List<Field> { [:text(order.region), :int(order.number)] }

// What a worker returns. To send it from another process, add `Report is Json`.
data Report { rows: List<Order>, seen: Count }

fn draw_on_cores(secret: Secret, size: Count, rate: Rate, shares: [List<Order>]) -> Picked<Order> {
  reports = cores.map(shares, orders => {
    var draw = Draw<Order>.new(secret, size, rate)
    draw.feed(orders, order_key)
    Report { rows: draw.picked().rows, seen: draw.seen }
  })

  var total = Draw<Order>.new(secret, size, rate)
  for report in reports { total.feed(report.rows, order_key) }
  Picked { ..total.picked(), seen: reports.sum(report => report.seen) }
}

fn main() {
  secret_bytes = Random.bytes(16)
  shares = List.filled_by(2, worker => {
    List.filled_by(3000, i => Order { region: "eu", number: 3000 * worker + i })
  })

  picked = draw_on_cores(Secret.from_bytes(secret_bytes), 60, 0, shares)
  Console.print("chose {picked.chosen} of {picked.seen}")
}
