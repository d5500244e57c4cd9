// Short ways to write a test's duties, depots and outcomes.
import ./builder
import ./depots { Day, Depot, Duty, Name, Rest, SignOff, SignOn }
import ./links { Link }
import ./outcomes { Outcome }

pub fn duty(day: Day, sign_on: SignOn, sign_off: SignOff) -> Duty {
  Duty { name: "{day}-{sign_on}", day, sign_on, sign_off }
}

pub fn depot(min_rest: Rest, duties: [Duty]) -> Depot {
  Depot { name: "Ashford", crews: 2, min_rest, duties: copy duties }
}

pub fn has_too_long_a_duty(given: Depot) -> Bool {
  given.max_minutes is some(most) and given.duties.any(one => one.sign_off - one.sign_on > most)
}

pub fn built(name: Name, crews: Size, duties: [Duty]) -> Outcome {
  named = Depot { name, crews, min_rest: 720, duties }
  :built(Link.checked(named, builder.build(named)))
}

pub fn three_rows() -> List<Duty> {
  [duty(:mon, 0, 480), duty(:mon, 60, 480), duty(:mon, 90, 480)]
}

pub fn timed_out(name: Name, crews: Size) -> Outcome {
  :failed(Depot { name, crews, min_rest: 720, duties: three_rows() }, :timed_out)
}
