// Checks that a withdrawal needs an ID and an arrival time, where the compiler can't see its
// fields.
import cutoffs { Observation }
import sim
import tasks
import ./helpers { hour }

type Way = literal | spread | marked | cleared

fn made(way: Way, id: Int?, arrived_at: Moment?) -> Observation {
  var value = Observation { at: hour(1), value: 10.0, id, arrived_at }
  var withdrawal = Observation.withdrawal(hour(1), 1, arrived_at: hour(3))
  match way {
    :literal => Observation { at: hour(1), value: 0.0, id, arrived_at, is_withdrawal: true }
    :spread => Observation { ..withdrawal, id, arrived_at }
    :marked => {
      value.is_withdrawal = true
      value
    }
    :cleared => {
      withdrawal.id = id
      withdrawal.arrived_at = arrived_at
      withdrawal
    }
  }
}

test "a withdrawal is made just when it has an ID and an arrival time, in whatever way" {
  (way, id, arrived_at) = (each(Way.all), each(some(1), none), each(some(hour(3)), none))
  sim.allow_panics(1)
  is_made = tasks.isolated(() => made(way, id, arrived_at).is_withdrawal) catch _ { false }
  expect is_made == (id is not none and arrived_at is not none)
}
