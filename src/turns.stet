// Shares numbered jobs among threads that each keep their own state. A thread takes the next job as
// soon as it's free, so a slow core doesn't hold up the rest.
import cores

pub type Threads = Int where it >= 1

pub locked port Queue = Jobs { next, stop }

pub type Jobs { taken: Size, count: Size }

pub fn Jobs.new(count: Size) -> Jobs { Jobs { taken: 0, count } }

pub fn Jobs.next(edit self) -> Size? {
  if @taken >= @count { return none }
  @taken += 1
  @taken - 1
}

pub fn Jobs.stop(edit self) { @count = @taken }

// Returns a number for each thread that this many jobs can use, and at least one.
pub fn thread_numbers(count: Size, threads: Threads) -> List<Int> {
  List.filled_by(min(threads, max(count, 1)), number => number)
}

type Outcome<S, E> = done(S) | failed(job: Size, failure: E)

// Does each job in `0..count` once, and returns every thread's state, of which there's at least
// one. If any jobs fail, this fails as the first of them did, whichever thread had it.
pub fn share<S: Copy + Owned, E: Copy + Owned>(
  count: Size,
  threads: Threads,
  start: concurrent fn() -> S,
  work: concurrent fn(edit S, Size) fails E,
) -> List<S> fails E {
  var outcomes = List<Outcome<S, E>>()
  with Queue = Jobs.new(count) {
    outcomes = cores.map(thread_numbers(count, threads), _ => {
      var state = start()
      while Queue.next() is some(job) {
        work(edit state, job) catch failure {
          Queue.stop()  // Every earlier job has been taken, and will be finished.
          return Outcome<S, E>.failed(job, failure)
        }
      }

      Outcome<S, E>.done(state)
    })
  }

  outcomes.sort_by(outcome => if outcome is :failed(job, _) { job } else { count })
  var states = List<S>()
  for outcome in take outcomes {
    match take outcome {
      :done(state) => states.push(state)
      :failed(_, failure) => fail failure
    }
  }

  states
}
