import ./fixtures { logged, offline }

expect [0, 45, 90, 659, 3600, 3725].map(length)
  == ["0 min", "45 s", "1 min 30 s", "10 min", "1 h", "1 h 2 min"]

test listed {
  ["Den"]                 => "Den"
  ["Den", "Hall"]         => "Den and Hall"
  ["Den", "Hall", "Loft"] => "Den, Hall and Loft"
}

test "a gap is never described as stillness" {
  timeline = Timeline([logged(:motion, [(0, offline), (600, 0), (900, offline), (1000, 1)])])
  expect circumstances(timeline, 300)
    == "The logs have a gap here, so someone may have been in the room."
  expect circumstances(timeline, 660)
    == "Nothing had moved for at least 1 min. The log breaks off 4 min later."
}
