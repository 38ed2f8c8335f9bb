import random
import ./design { Shape }
import ./samples

// Takes names as `samples.names` writes them. Each shape can be reversed.
fn design_of(names: Str) -> Frozen<Design> {
  var text = "thread red #ff0000"
  for name in names.words() {
    if name.starts_with("_") { continue }
    text.add("\nshape {name} red\nSE")
    if names.words().has("_{name}") { text.add("\nfoundation") }
  }

  samples.order_of(text).design
}

fn steps_of(names: Str) -> List<SavedStep> {
  names.words().map(name => SavedStep {
    label: Label {
      shape: name.trim_prefix("_").trim_suffix("←"),
      layer: if name.starts_with("_") { :foundation } else { :top },
    },
    is_reversed: name.ends_with("←"),
  })
}

fn outcome(saved: Str, designed: Str) -> Text {
  revised = revise(steps_of(saved), design_of(designed)) else return "refused"
  "{samples.names(revised.order)}, added {revised.added}, dropped {revised.dropped}"
}

test "an order whose design has the same steps is left as it was, wherever the shapes now are" {
  expect outcome("_b c← a b", each("a _b b c", "c _b b a")) == "_b c← a b, added [], dropped 0"
}

test "steps that the design has lost are dropped" {
  expect outcome("c← a _b b", "b c") == "c← b, added [], dropped 2"
}

test "new shapes go last, forward and in the design's order" {
  expect outcome("b← a", "z a _y y b x") == "b← a z _y y x, added [2, 3, 4, 5], dropped 0"
}

test "a new foundation goes just before its top stitching, and in its direction" {
  expect outcome("c b← a", "new _a a _b b c") == "c _b← b← _a a new, added [1, 3, 5], dropped 0"
}

test "a renamed shape is one that's gone and one that's new" {
  expect outcome("_c← c← a", "a _e e") == "a _e e, added [1, 2], dropped 2"
}

test "top stitching that wasn't saved goes last, even if its foundation was" {
  expect outcome("_b← a", "new a _b b") == "_b a new b, added [2, 3], dropped 0"
}

test "a repeated step or a buried foundation is refused, whether or not it would be dropped" {
  saved = each("a b a", "a b a←", "_a _a a b", "a _a b", "_a a _a b")
  expect outcome(saved, each("_a a b", "a b", "b")) == "refused"
}

// Shuffles the shapes, and removes, renames or changes the foundation of some.
fn redrawn(source: Design, edit rng: random.Rng) -> Design {
  var shapes = List<Shape>()
  for shape in source.shapes {
    if not shapes.is_empty() and rng.below(5) == 0 { continue }
    name = if rng.below(5) == 0 { "new-{shape.name}" } else { shape.name }
    foundation: Size? = if rng.below(2) == 0 { shape.thread } else { none }
    shapes.push(
      Shape(name, shape.thread, foundation, shape.cells, shape.start, shape.end, rng.below(4) == 0)
    )
  }

  rng.shuffle(edit shapes)
  Design(source.threads, shapes, source.detour_limit)
}

// Puts each new step, in the design's order, in the last place that isn't after its top stitching.
fn plainly_revised(saved: [SavedStep], source: Design) -> List<SavedStep> {
  designed = steps_of(samples.names(Order.as_designed(Frozen.of(source))))
  var steps = saved.filter(step => designed.any(other => other.label == step.label))
  for step in designed {
    if steps.any(other => other.label == step.label) { continue }
    top = Label { shape: step.label.shape, layer: :top }
    steps.insert(steps.find_where(other => other.label == top) else steps.size, step)
  }

  for edit step in steps {
    name = copy step.label.shape
    step.is_reversed = saved.any(other => other.label.shape == name and other.is_reversed)
      and source.shapes.any(shape => shape.name == name and not shape.is_one_way)
  }

  steps
}

test "any order is brought up to date as a plain model does it" (seed: u32, shape_count: u8) {
  sewn = samples.crowded_order(seed, 1 + shape_count % 20)
  var rng = random.new(seed)
  (saved, source) = (steps_of(samples.names(sewn)), redrawn(sewn.design, edit rng))
  expected = plainly_revised(saved, source)

  revised = revise(saved, Frozen.of(source)) else panic("it was refused")
  expect steps_of(samples.names(revised.order)) == expected
  expect revised.added.map(position => expected[position])
    == expected.filter(step => not saved.any(other => other.label == step.label))
  expect revised.dropped == saved.size + revised.added.size - expected.size
}
