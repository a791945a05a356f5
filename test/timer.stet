// Times the steps of a script, and fails it if one takes far longer than the first. Comparing them
// with each other, and not with a clock, lets the scripts run on a slow machine.

pub type Timer { slowest_ratio: Int, first: Duration? = none }

pub fn Timer.new(slowest_ratio: Int) -> Timer { Timer { slowest_ratio } }

// Prints `outcome`, with the `time` that it took.
pub fn Timer.report(edit self, outcome: Str, time: Duration) {
  Console.print("{outcome} in {time.ms()} ms")
  first = @first else time
  @first = first
  if time > first * @slowest_ratio { panic("this is too slow") }
}
