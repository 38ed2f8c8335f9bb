// A small regrouping, which joins up one thread's steps and leaves the others in their order.
import ./design { ThreadId }
import ./layering { Arrangement, Layering, StepId }

// Goes through the thread's runs of steps, and joins each to the next if either can move to the
// other.
pub fn gather(rules: Layering, thread: ThreadId) -> Arrangement {
  var arrangement = rules.unchanged(), from = 0
  loop {
    (first, gap) = next_run(rules, arrangement, thread, from) else return arrangement
    (second, end) = next_run(rules, arrangement, thread, gap) else return arrangement
    earlier = exchanged(arrangement, gap, second, end)
    later = exchanged(arrangement, first, gap, second)
    if rules.allows(earlier) {
      arrangement = earlier
    } else if rules.allows(later) {
      arrangement = later
    } else {
      from = second
    }
  }
}

// The start and the end of the first run of steps in `thread`, at or after `from`.
fn next_run(rules: Layering, arrangement: [StepId], thread: ThreadId, from: Int) -> (Int, Int)? {
  start = from + (try arrangement[from..].find_where(id => rules.threads[id] == thread))
  rest = arrangement[start..]
  (start, start + (rest.find_where(id => rules.threads[id] != thread) else rest.size))
}

// Has the steps in `start..middle` trade places with those in `middle..end`.
fn exchanged(ids: [StepId], start: Int, middle: Int, end: Int) -> Arrangement {
  ids[..start] + ids[middle..end] + ids[start..middle] + ids[end..]
}
