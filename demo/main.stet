// A consumer picks 1% of a producer's orders, and an auditor with the same secret checks that pick.
// To try it, set AUDIT_SECRET to 32 random hex digits.
import audit_sampling { Field, Sampler, Secret }
import settings

data Order { region: Text, number: Int, cents: Int }

fn order_key(order: Order) -> List<Field> { [:text(order.region), :int(order.number)] }

fn print_audit(secret: Secret) {
  orders = List.filled_by(500, i => Order { region: "eu", number: i + 1, cents: 100 * i })

  consumer = Sampler.new(secret, 10_000)
  sample = consumer.sample(orders, order_key)
  Console.print("The consumer chose {sample.chosen} of {sample.seen} orders:")
  for order in sample.rows { Console.print("  {order.region} {order.number}") }

  auditor = Sampler.new(secret, 10_000)
  agrees = orders.all(order => auditor.selects(order_key(order)) == sample.rows.has(order))
  Console.print(if agrees { "The auditor picks the same ones." } else { "The auditor disagrees." })
}

fn main() -> u8 {
  hex = settings.secret("AUDIT_SECRET") else {
    Log.line("set AUDIT_SECRET to 32 random hex digits")
    return 2
  }

  secret = Secret.from_hex(hex.expose()) catch e {
    Log.line("AUDIT_SECRET isn't valid: {e}")
    return 2
  }

  print_audit(secret)
  0
}
