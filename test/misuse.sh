#!/bin/sh
# Checks that a caller's code can read history, and can't change it or the definitions, and
# that it can't misuse the fast lookup or a withdrawal. The compiler is what refuses, so each case
# is a small program that has to be rejected.
set -eu

mkdir -p tmp
folder=$(mktemp -d tmp/misuse_XXXXXX)
trap 'rm -rf "$folder"' EXIT
status=0

# Writes a program whose lookup begins with the line $1, and whose formula begins with $2.
write_program() {
  cat > "$folder/caller.stet" <<PROGRAM
import cutoffs { Feature, HistoryIndex, Observation, Plan }
import io
import web

port Store {
  count() readonly -> Int
  forget()
}

type Memory { count: Int }

Memory is Store {
  fn count(self) -> Int { @count }
  fn forget(edit self) { @count = 0 }
}

fn formula(values: [F64?]) -> F64? {
  $2
  values[0]
}

fn main() {
  var definitions = List<Feature>(), history = List<Observation>(), memory = Memory { count: 1 }
  definitions.push(Feature.latest("price", "prices", 1h))
  definitions.push(Feature.derived("same", ["price"], formula, 0s))
  history.push(Observation { at: Moment.epoch(), value: 1.0 })
  plan = Plan.new(definitions)
  with Store = edit memory {
    _ = plan.compute([Moment.epoch() + 1h], request => {
      $1
      history.filter(each => request.includes(each))
    })
  }
}
PROGRAM
}

# The first argument is "accepted", or the code of the one error that's expected.
expect() {
  write_program "$2" "${3:-}"
  if stet check "$folder/caller.stet" > "$folder/report" 2>&1; then
    verdict=accepted
  else
    verdict=$(sed -n 's/.*: error: \([a-z-]*\):.*/\1/p' "$folder/report" | sort -u)
  fi

  if [ "$verdict" != "$1" ]; then
    echo "expected $1, and got ${verdict:-no verdict}, for: $2 ${3:-}"
    cat "$folder/report"
    status=1
  fi
}

# The same program passes if it only reads, so the others are refused for their one line.
expect accepted '_ = (definitions.size, Store.count(), io.read("history.csv"))'

expect capture-edited 'history.clear()'
expect capture-edited 'definitions[0].delay = 0s'
expect effect-not-allowed 'Store.forget()'
expect effect-not-allowed 'io.save("history.csv", "")'
expect effect-not-allowed 'io.remove("history.csv")'
expect effect-not-allowed '_ = web.send("http://127.0.0.1/history", web.Request { method: "DELETE" })'

# A formula that could read would get round its cutoff.
expect effect-not-allowed '' '_ = Store.count()'

# The fast lookup takes no list on trust as sorted, and no index that has missed a late record.
indexed='var stored = Map<Text, List<Observation>>(); index = HistoryIndex.new(stored)'
expect accepted "$indexed; _ = index.search(request)"
expect borrow-conflict "$indexed; stored[\"prices\"] = history; _ = index.search(request)"
expect unknown-member '_ = request.search(history)'

# Nobody could tell when a withdrawal with no arrival time took effect.
expect accepted '_ = Observation.withdrawal(Moment.epoch(), 1, Moment.epoch())'
expect arg-count '_ = Observation.withdrawal(Moment.epoch(), 1)'
expect type-mismatch '_ = Observation.withdrawal(Moment.epoch(), 1, none)'
expect unproved '_ = Observation { at: Moment.epoch(), value: 0.0, id: 1, is_withdrawal: true }'

exit $status
