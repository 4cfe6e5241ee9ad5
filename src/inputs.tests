test "each limit goes to its own sample, and a blank cell means none" {
  text =
    "limit_cps,name,target_percent,cap_seconds\n 0.25 ,a,5,60\n,,,\n,b,5,60\n  ,c,5,60\n1e-3,d,5,60"
  expect parse_samples(text, true).map(it => it.limit_cps) == [some(0.25), none, none, some(0.001)]
  expect parse_samples(text, false).all(it => it.limit_cps is none)
}

fn outcome(text: Str, uses_limits: Bool) -> Text {
  "{parse_samples(text, uses_limits) catch e { return e.message }}"
}

test "--limits changes nothing in how the other columns are read" {
  header = each(
    "name,target_percent,cap_seconds",
    "name,target_percent,cap_seconds,expected_cps",
    "name,target,cap_seconds",
  )
  rows =
    each("", "a,5,60", "a,5,60,1", "a,5,60,", "a,5,60,-1", "a,0,60", " ,5,60", "a,5,60\nA,5,60")
  expect outcome("{header}\n{rows}", true) == outcome("{header}\n{rows}", false)
}
