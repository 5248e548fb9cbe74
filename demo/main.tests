import system { FakeStdout }

test "the demo prints its plan, and then fires it" {
  var stdout = FakeStdout.new()
  with Console = edit stdout { dispatch(should_run: true) }
  expect stdout.out.utf8_lossy().lines() == [
    "05:57  ramp down            Hills crosses its upper limit at 07:00",
    "11:05  start the vaporizer  Hills crosses its lower limit at 13:00",
    "11:40  open the valve       Hills crosses its lower limit at 13:00",
    "11:47  start the vaporizer  Harbor crosses its lower limit at 13:00",
    "12:22  open the valve       Harbor crosses its lower limit at 13:00",
    "blend valve: low",
    "vaporizer: on",
    "blend valve: open",
    "vaporizer: on",
    "blend valve: open",
  ]
}
