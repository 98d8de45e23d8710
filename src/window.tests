fn minute_of(text: Str) -> Minute? { ClockTime.read(text)?.minute }

test minute_of {
  "00:00"    => 0
  "05:15"    => 315
  "23:59"    => 1439
  "24:00"    => none
  "12:60"    => none
  "7:00"     => none
  "07:0"     => none
  "007:00"   => none
  "+7:00"    => none
  "-0:30"    => none
  " 7:00"    => none
  "0700"     => none
  "07:00:00" => none
  ""         => none
}

test "a time reads back as it's printed" (minute: Minute) {
  expect minute_of("{ClockTime { minute }}") == minute
}

fn starts(first: Str, last: Str, step: Minutes) -> Text {
  times = [first, last].map(time => minute_of(time) else panic("it's a time"))
  Window { first: times[0], last: times[1], step }.starts()
    .map(minute => "{ClockTime { minute }}")
    .join(" ")
}

test starts {
  "12:00", "14:00", 60   => "12:00 13:00 14:00"
  "12:00", "13:59", 60   => "12:00 13:00"
  "22:00", "02:00", 90   => "22:00 23:30 01:00"
  "23:59", "00:00", 1    => "23:59 00:00"
  "05:15", "05:15", 1    => "05:15"
  "00:00", "23:59", 1440 => "00:00"
  "12:00", "11:59", 500  => "12:00 20:20 04:40"
}

test "the starts are those that a walk round the clock passes" (window: Window) {
  var passed: List<Minute> = [window.first], now = window.first, walked = 0
  while now != window.last {
    (now, walked) = (if now == 1439 { 0 } else { now + 1 }, walked + 1)
    if walked == window.step {
      passed.push(now)
      walked = 0
    }
  }

  expect window.starts() == passed
}
