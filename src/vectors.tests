import ./spread { Pace, crossing_ticks }

test "a lane's crossing time is the plain one" (short: u16, long: u32, pace: Pace) {
  expect Int(extra_ticks(short, [pace; lane_count])[0]) == crossing_ticks(short, pace) - 1
  expect Int(long_extra_ticks([long; lane_count], [pace; lane_count])[0])
    == min(crossing_ticks(long, pace) - 1, Int(unburnt))
  expect any_extra_ticks(long, [pace; lane_count])
    == long_extra_ticks([long; lane_count], [pace; lane_count])
}
