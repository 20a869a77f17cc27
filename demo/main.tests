import system { FakeEnv, FakeLog, FakeStdout }

data Run { code: u8, printed: Text, logged: List<Text> }

fn run_with(secret: Str) -> Run {
  var stdout = FakeStdout.new(), log = FakeLog.new(), env = FakeEnv.new()
  env.vars["AUDIT_SECRET"] = secret
  code = with Console = edit stdout, Log = edit log, Env = edit env { main() }
  Run { code, printed: stdout.out.utf8_lossy(), logged: log.lines }
}

test "the consumer and the auditor pick the same orders" {
  printed = """
    The consumer chose 5 of 500 orders:
      eu 102
      eu 196
      eu 241
      eu 280
      eu 429
    The auditor picks the same ones.

    """

  expect run_with("000102030405060708090a0b0c0d0e0f") == Run { code: 0, printed, logged: [] }
}

test "a mistyped secret is refused without being logged" {
  message = "AUDIT_SECRET isn't valid: a sampling secret has to be written as pairs of hex digits"
  expect run_with("000102030405060708090a0b0c0d0e0g")
    == Run { code: 2, printed: "", logged: [message] }
}

test "a blank secret is refused without being logged" {
  message = "AUDIT_SECRET isn't valid: "
    + "a sampling secret has to be random, so its bytes can't all be the same"
  expect run_with("0".repeat(32)) == Run { code: 2, printed: "", logged: [message] }
}

test "there's no default secret" {
  message = "set AUDIT_SECRET to 32 random hex digits"
  expect run_with("") == Run { code: 2, printed: "", logged: [message] }
}
