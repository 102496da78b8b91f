// What the scripts in test/ and slow/ use to time a job, check its answers and choose its size.

data TooSlow { job: Text, took: Duration }
data WrongAnswer { what: Text }
data BadSize {}

pub type Timer { job: Text, limit: Duration?, start: MonotonicTime }

// With no limit, it only measures.
pub fn Timer.new(job: Str, limit: Duration? = none) -> Timer {
  Timer { job, limit, start: Clock.monotonic() }
}

pub fn Timer.elapsed(self) -> Duration { Clock.monotonic() - @start }

// Fails if the job is over its limit. Call it in a loop, so that a stall ends the script early.
pub fn Timer.check(self) {
  took = @elapsed()
  if @limit is some(limit) and took > limit { fail TooSlow { job: @job, took } }
}

// Prints how long the job has taken, and checks that too.
pub fn Timer.report(self, done: Str) {
  Console.print("  {done} in {@elapsed().ms()} ms")
  @check()
}

// The limit for a job that takes linear time, which is two seconds for each 100,000 things.
pub fn linear_limit(size: Int) -> Duration { 2s * size.ceil_div(100_000) }

pub fn check(what: Str, is_right: Bool) {
  if not is_right { fail WrongAnswer { what } }
}

// The script's one argument, if it was given one.
pub fn size_argument(usual: Int) -> Int {
  match Env.args() {
    [] => usual
    [arg] if arg.to_int() is some(size) and size > 0 => size
    else => fail BadSize {}
  }
}
