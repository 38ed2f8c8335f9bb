// A regrouping of the whole design, for as few color changes as can be found.
//
// It's built from the last block back to the first. Placing a step never stops another from being
// placed, so a block loses nothing by taking every step of its thread that it can. That leaves
// only the sequence of threads to choose. Finding the shortest is NP-hard, so this is a beam
// search.
import ./design { ThreadId }
import ./layering { Arrangement, Layering, StepId }

// How many partial answers are kept at each number of blocks.
const beam_width = 32

// The end of an order, with the rest still to be decided.
type Ending {
  // The thread of each block, from the last one back.
  threads: List<ThreadId> = [],
  is_placed: List<Bool>,
}

pub fn regroup(rules: Layering) -> Arrangement {
  // Going backward reaches top stitching before its foundation, which can then join the same block.
  by_thread = rules.unchanged().reversed().group_by(id => rules.threads[id])
  var ending = Ending { is_placed: List.filled(rules.threads.size, false) }
  var backward = List<StepId>()
  for thread in search(rules, by_thread, ending) {
    ids = by_thread.get(thread) else panic("the search only uses threads that have steps")
    backward.append(ending.add_block(rules, thread, ids))
  }

  backward.reversed()
}

// Returns the thread of each block, from the last one back.
fn search(
  rules: Layering,
  by_thread: Map<ThreadId, List<StepId>>,
  empty: Ending,
) -> List<ThreadId> {
  var beam: List<Ending> = [empty]
  while not beam[0].is_placed.all(is_placed => is_placed) {
    var ranked = List<((Int, Int), Ending)>(), seen = Set<List<Bool>>()
    for ending in beam {
      for thread, ids in by_thread {
        var longer = copy ending
        if longer.add_block(rules, thread, ids).is_empty() or seen.has(longer.is_placed) {
          continue
        }

        seen.add(longer.is_placed)
        ranked.push((longer.work_left(rules), longer))
      }
    }

    ranked.sort_by(entry => entry.0)
    beam = ranked.first_items(beam_width).map(entry => entry.1)
  }

  beam[0].threads
}

// Places each of `ids` that can come just before the rest, and returns those, from the last one
// back.
fn Ending.add_block(edit self, rules: Layering, thread: ThreadId, ids: [StepId]) -> List<StepId> {
  var block = List<StepId>()
  for id in ids {
    if not @is_placed[id] and rules.allows_before(id, other => @is_placed[other]) {
      @is_placed[id] = true
      block.push(id)
    }
  }

  @threads.push(thread)
  block
}

// How many blocks and steps are left, if those stay in their present order. The last of those
// blocks can always be placed, so the best ending's count falls in each round, and the search never
// does worse than the present order.
fn Ending.work_left(self, rules: Layering) -> (Int, Int) {
  var blocks = 0, steps = 0, loaded: ThreadId? = none
  for id, thread in rules.threads {
    if @is_placed[id] { continue }
    if loaded != thread { blocks += 1 }
    loaded = thread
    steps += 1
  }

  (blocks, steps)
}
