# What the scripts here share. Each starts in the package's folder, and reads this file with `.`.
# It has no #! line, so `stet test --scripts` doesn't run it.
set -eu

package=$PWD
work=$(mktemp -d)
trap 'rm -rf "$work"' EXIT

# Runs a command, and keeps what it writes to standard output and standard error.
capture() { "$@" >"$work/output" 2>&1; }

# Ends the script with this message, and the output that was last captured.
fail() {
  echo "$1"
  cat "$work/output"
  exit 1
}

# Adds the package to a new project, as a user would, and goes there.
enter_user_project() {
  stet new "$work/user" tool empty >/dev/null
  cd "$work/user"
  stet add "$package" team/audit_sampling >/dev/null
}

# That project's program has to build and run. $1 names it in a failure.
run_program() {
  capture stet build src/main.stet --dev -o "$work/program" || fail "didn't build: $1"
  capture "$work/program" || fail "didn't run: $1"
}

# The output that was last captured has to be exactly $1. $2 names the program in a failure.
printed() {
  [ "$(cat "$work/output")" = "$1" ] || fail "didn't print '$1': $2"
}
