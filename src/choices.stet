// The ways of sewing a block's steps that a route has yet to choose among. A step may have several,
// and choosing one uses up the others.
import ./design { Design, Step }
import ./grid { Cell }

// One way of sewing the step at `place` in the block. A foundation that's in the block of its top
// stitching ends where that starts, so it always goes just before that, and is part of its choice.
pub data Choice { place: Size, step: Step, has_foundation: Bool }

pub type Choices {
  // In order of `place`.
  left: List<Choice> = [],
  // Where the needle is after each of those.
  pub readonly ends: List<Cell> = [],
}

pub fn Choices.new(source: Design, block: [Step], ways_of: fn(Step) -> List<Step>) -> Choices {
  in_block = Set.of(block)
  var choices = Choices {}
  for place, present in block {
    if present.layer is :foundation and in_block.has(Step { ..present, layer: :top }) { continue }
    has_foundation = present.layer is :top and in_block.has(Step { ..present, layer: :foundation })
    for step in ways_of(present) {
      choices.left.push(Choice { place, step, has_foundation })
      choices.ends.push(source.end_of(step))
    }
  }

  choices
}

pub fn Choices.count(self) -> Size { @left.size }

// Returns the choice that ends at `ends[at]`, and removes every way of sewing its step.
pub fn Choices.choose(edit self, at: Size) -> Choice {
  chosen = @left[at]
  first = @left.partition_point(choice => choice.place < chosen.place)
  end = @left.partition_point(choice => choice.place <= chosen.place)
  @left.remove_range(first, end)
  @ends.remove_range(first, end)
  chosen
}
