// Refuses a lookup's answer if it holds anything that wasn't known yet.
import ./observations { Observation }
import ./raw_values { was_all_known }
import ./requests { Request }

// A lookup returned a value from after its cutoff.
pub data FutureValue { source: Text, cutoff: Moment, at: Moment }

FutureValue is Shown {
  fn text(self) -> Text {
    "the lookup of {@source} returned a value from {@at}, after its cutoff of {@cutoff}"
  }
}

// A lookup returned an observation that arrived after its known-by time.
pub data LateArrival { source: Text, known_by: Moment, arrived_at: Moment }

LateArrival is Shown {
  fn text(self) -> Text {
    "the lookup of {@source} returned an observation that arrived at {@arrived_at},"
      + " after its known-by time of {@known_by}"
  }
}

pub fn check_answer(request: Request, answer: [Observation]) fails FutureValue | LateArrival {
  claim succeeds == was_all_known(request, answer)

  // A late arrival is only reported if it's real, and nothing is from after the cutoff.
  claim if fails LateArrival(late) {
    late.source == request.source
      and late.known_by == request.known_by
      and late.arrived_at > request.known_by
      and (any each in answer { each.arrived_at == late.arrived_at })
      and every each in answer { each.at <= request.cutoff }
  }

  Request { source, cutoff, known_by, .. } = request
  if answer.first_where(observation => observation.at > cutoff) is some(future) {
    fail FutureValue { source, cutoff, at: future.at }
  }

  for observation in answer {
    if observation.arrival_after(known_by) is some(arrived_at) {
      fail LateArrival { source, known_by, arrived_at }
    }
  }
}
