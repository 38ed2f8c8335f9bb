// Searches for the detours of one order, from its last step toward its first.
import ./cover { Cover }
import ./detour { Corners }
import ./order { Order }

// `cover` has the steps from `covered_from` on.
pub type DetourFinder { sewn: read Order, cover: Cover, covered_from: Size }

pub fn DetourFinder.new(sewn: Order) -> DetourFinder {
  DetourFinder { sewn, cover: Cover(sewn.design), covered_from: sewn.steps.size }
}

// The best detour that leads to the step at `position`, if there's one within the limit.
pub fn DetourFinder.detour_to(edit self, position: Size) -> Corners? {
  require 0 < position <= @covered_from

  for later in reverse position..@covered_from { @cover.add(@sewn.steps[later]) }
  @covered_from = position
  (before, step) = (@sewn.steps[position - 1], @sewn.steps[position])
  @cover.best_detour(@sewn.design.end_of(before), @sewn.design.start_of(step))
}
