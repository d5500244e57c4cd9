import ./builder
import ./depots { TooLong }
import ./samples { depot, duty, has_too_long_a_duty }

fn answer(request: Str) -> Text { encode_answer(builder.build(decode_request(request))) }

test "the request and the answer are plain JSON" {
  request = encode_request(depot(720, [duty(:tue, 360, 840)]))
  expect request
    == `{"name":"Ashford","crews":2,"min_rest":720,"duties":[{"name":"tue-360","day":"tue","sign_on":360,"sign_off":840}]}`
  expect answer(request) == `{"rows":[[null,0,null,null,null,null,null]]}`
}

test "the request has just the limits that are set" {
  expect encode_request(Depot { ..depot(720, []), max_duties: 5, max_run: 6 })
    == `{"name":"Ashford","crews":2,"min_rest":720,"max_duties":5,"max_run":6,"duties":[]}`
  expect encode_request(Depot { ..depot(720, []), max_minutes: 2640 })
    == `{"name":"Ashford","crews":2,"min_rest":720,"max_minutes":2640,"duties":[]}`
}

test "the request has nothing on partners, and a field of that name isn't read" {
  request = `{"name":"Ashford","crews":2,"min_rest":720,"duties":[]}`
  expect encode_request(Depot { ..depot(720, []), partner: 1 }) == request
  expect answer(request.replace("[]", `[],"partner":"Rye"`)) == `{"rows":[]}`
}

test "a link comes back as it was built" (any_depot: Depot) {
  if has_too_long_a_duty(any_depot) {
    expect answer(encode_request(any_depot)) fails TooLong { .. }
  } else {
    expect decode_answer(answer(encode_request(any_depot))) == builder.build(any_depot)
  }
}

test "an answer that's cut short anywhere is refused" {
  whole = answer(encode_request(depot(720, [duty(:mon, 0, 60), duty(:mon, 0, 90)])))
  for size in 0..whole.size {
    expect decode_answer(whole.first_bytes(size)) fails json.Error { .. }
  }
}

test "a row has to have seven days" {
  expect decode_answer(`{"rows":[[0,1,2],[3,4,5,6]]}`) fails json.Error { .. }
}
