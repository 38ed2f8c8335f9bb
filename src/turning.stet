// Chooses each shape's direction, and leaves the steps in their places.
//
// Turning a shape doesn't change what it covers. So whether a step is reached by a jump depends
// only on its direction and that of the step before, and can be worked out once for each pair.
import ./cover { Cover }
import ./design { Design, Step }

// Whether a step is reached by a jump, for each direction of it and of the step before.
type Jumps { by_direction: [[Bool; 2]; 2] = [[false; 2]; 2] }

fn Jumps.between(self, before: Step, step: Step) -> edit Bool {
  @by_direction[Int(before.is_reversed)][Int(step.is_reversed)]
}

// The ways that a step may be sewn, with the present one first.
pub fn either_way(source: Design, step: Step) -> List<Step> {
  if source.shapes[step.shape].can_reverse() { [step, step.turned()] } else { [step] }
}

// Turns shapes until turning any one more wouldn't save a jump, and turning any one back to its
// direction in `original` would add one. Returns the steps, and their jumps.
pub fn settle(source: Design, take steps: List<Step>, original: [Step]) -> (List<Step>, Int) {
  jumps = jumps_by_direction(source, steps)
  var places = List.filled(source.shapes.size, List<Size>())
  for position, step in steps { places[step.shape].push(position) }

  // Each turn saves a jump, or else adds none and is a turn back, so this comes to an end.
  var settled = steps, is_done = false
  while not is_done {
    is_done = true
    for step in original {
      if step.layer is :foundation or not source.shapes[step.shape].can_reverse() { continue }
      layers = places[step.shape]
      is_back = settled[layers[0]].is_reversed != step.is_reversed
      before = jumps_around(jumps, settled, layers)
      for at in layers { settled[at] = settled[at].turned() }
      after = jumps_around(jumps, settled, layers)
      if after < before or (after == before and is_back) {
        is_done = false
      } else {
        for at in layers { settled[at] = settled[at].turned() }
      }
    }
  }

  var total = 0
  for position in 0..settled.size { total += jump_at(jumps, settled, position) }
  (settled, total)
}

fn jumps_by_direction(source: Design, steps: [Step]) -> List<Jumps> {
  var found = List.filled(steps.size, Jumps {}), cover = Cover(source)
  for position in reverse 1..steps.size {
    (before, step) = (steps[position - 1], steps[position])
    cover.add(step)

    // Top stitching carries straight on from its own foundation, in either direction.
    if source.thread_of(before) != source.thread_of(step) or before.shape == step.shape { continue }
    for from in either_way(source, before) {
      for to in either_way(source, step) {
        found[position].between(from, to) =
          not cover.hides_travel(source.end_of(from), source.start_of(to))
      }
    }
  }

  found
}

// The jumps to and from a shape's layers.
fn jumps_around(jumps: [Jumps], steps: [Step], layers: [Size]) -> Int {
  layers.sum(at => jump_at(jumps, steps, at) + jump_at(jumps, steps, at + 1))
}

fn jump_at(jumps: [Jumps], steps: [Step], position: Size) -> Int {
  if position == 0 or position == steps.size { return 0 }
  Int(jumps[position].between(steps[position - 1], steps[position]))
}
