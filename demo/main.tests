import system { FakeStdout }

test "the demo prints its plan, and then fires it" {
  var stdout = FakeStdout.new()
  with Console = edit stdout { dispatch(should_run: true) }
  expect stdout.out.utf8_lossy().lines() == [
    "05:57  ramp down            the upper limit is crossed in Hills at 07:00",
    "11:05  start the vaporizer  the lower limit is crossed in Hills at 13:00 and Harbor at 13:00",
    "11:40  open the valve       the lower limit is crossed in Hills at 13:00 and Harbor at 13:00",
    "21:00  close the valve      the lean gas has left",
    "21:06  stop the vaporizer   the lean gas has left",
    "blend valve: low",
    "vaporizer: on",
    "blend valve: open",
    "blend valve: shut",
    "vaporizer: off",
  ]
}
