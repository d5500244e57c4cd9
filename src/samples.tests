// Short ways to write a test's duties and depots.
import ./depots { Day, Depot, Duty, Rest, SignOff, SignOn }

pub fn duty(day: Day, sign_on: SignOn, sign_off: SignOff) -> Duty {
  Duty { name: "{day}-{sign_on}", day, sign_on, sign_off }
}

pub fn depot(min_rest: Rest, duties: [Duty]) -> Depot {
  Depot { name: "Ashford", crews: 2, min_rest, duties: copy duties }
}
