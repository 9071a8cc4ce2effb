// Times work on a machine that may be busy.

// Work that's quicker than this is easily spoiled, and cheap to try more often.
const quick = 20ms
const quick_tries = 20

// Returns the shortest time that the work takes in that many tries, or in more if it's quick.
pub fn best_time<E>(tries: Int, work: fn() fails E) -> Duration fails E {
  var best = forever, done = 0
  while done < tries or (done < quick_tries and best < quick) {
    start = Clock.monotonic()
    work()
    best = min(best, Clock.monotonic() - start)
    done += 1
  }

  best
}
