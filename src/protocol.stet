// What a builder reads and prints. It's given one depot as JSON, and answers with the link's rows.
// JSON marks its own end, so an answer that was cut short can't pass for a whole one.
import exec
import json { Json }
import settings
import ./depots { Depot, Duty, MaxDuties, MaxMinutes, MaxRun, Name, Rest, days_per_week }
import ./links { Slot }

// All of a Depot but its partner, so that naming one can't change a link.
data Request {
  name: Name,
  crews: Size,
  min_rest: Rest,
  max_duties: MaxDuties? = none,
  max_minutes: MaxMinutes? = none,
  max_run: MaxRun? = none,
  duties: List<Duty> = [],
}

type Row = List<Slot> where it.size == days_per_week, "has to have seven days"
data Answer { rows: List<Row> }

Request is Json
Answer is Json

// Whether `output` is an answer whose rows, one after another, are these slots.
pub spec fn is_answer(output: [u8], slots: [Slot]) -> Bool {
  any printed: Answer {
    is_utf8(json.unmarked(output))
      and json.means(json.unmarked(output), printed)
      and slots == printed.rows.flat_map(row => copy row)
  }
}

pub fn encode_request(depot: Depot) -> Text {
  claim decode_request(result) == Depot { ..depot, partner: none }

  Depot { name, crews, min_rest, max_duties, max_minutes, max_run, duties, .. } = depot
  json.encode(Request { name, crews, min_rest, max_duties, max_minutes, max_run, duties })
}

pub fn decode_request(request: [u8]) -> Depot {
  Request { name, crews, min_rest, max_duties, max_minutes, max_run, duties } =
    json.decode<Request>(request)
  Depot { name, crews, min_rest, max_duties, max_minutes, max_run, duties }
}

// Naming a partner changes no byte of what a builder is sent.
pub proof fn partner_is_not_sent(depot: Depot, partner: Size?) {
  claim encode_request(Depot { ..depot, partner }) == encode_request(depot)
}

// Tells a builder how much longer it may search. A variable also reaches a `roster link` that a
// script runs, and a reading of the machine's clock stays true however late that gets to start.
pub fn search_time_variable(time: Duration) -> exec.EnvVar {
  exec.any_env("ROSTER_SEARCH_UNTIL", "{Clock.monotonic_micros() + time.micros()}")
}

pub fn read_search_until() -> MonotonicTime {
  micros = settings.int("ROSTER_SEARCH_UNTIL", min: 0) else return MonotonicTime.distant_future()
  Clock.monotonic() + (micros - Clock.monotonic_micros()) * 1us
}

pub fn encode_answer(slots: [Slot]) -> Text {
  claim is_answer(result, slots)

  rows = slots.chunks(days_per_week).map(row => Row(copy row))
  proof rows_join_up(rows, slots)
  json.encode(Answer { rows })
}

// A builder that prints in a loop would use up the memory long before its time limit, and take the
// other depots with it. A duty needs at most a few rows, so this is far more than any link takes.
pub fn max_answer_bytes(depot: Depot) -> Int { (1 << 20) + 1024 * depot.duties.size }

pub fn decode_answer(output: [u8]) -> List<Slot> {
  claim if succeeds { is_answer(output, result) }
  claim every slots: List<Slot> {
    if is_answer(output, slots) { succeeds and result == slots }
  }

  json.decode<Answer>(output).rows.flat_map(row => copy row)
}

proof fn rows_join_up(rows: [Row], slots: [Slot]) {
  require rows.size * 7 == slots.size
  require every at, row in rows { row == slots[at * 7..at * 7 + 7] }
  decreases rows.size
  claim rows.flat_map(row => copy row) == slots

  if rows.size > 0 { rows_join_up(rows[..rows.size - 1], slots[..slots.size - 7]) }
}
