// Brings a saved order up to date with a design that has gained or lost steps since.
import ./design { Design, Layer, Step }
import ./order { Order }

// What a step is known by from one version of a design to the next. `shape` is a name.
pub data Label { shape: Text, layer: Layer }

fn Label.with_layer(self, layer: Layer) -> Label { Label { ..self, layer } }

// The labels of a design's steps, in the order that it's written in.
pub fn labels_in(source: Design) -> List<Label> {
  var labels = List<Label>()
  for shape in source.shapes {
    if shape.foundation is not none { labels.push(Label { shape: shape.name, layer: :foundation }) }
    labels.push(Label { shape: shape.name, layer: :top })
  }

  labels
}

// Drops the saved steps that aren't designed, and adds the new ones as late as they can go. That's
// at the end, except for a foundation whose top stitching was saved.
fn merged(saved: [Label], designed: [Label]) -> List<Label> {
  (had, has) = (Set.of(saved), Set.of(designed))
  var labels = List<Label>()
  for label in saved {
    if not has.has(label) { continue }
    foundation = label.with_layer(:foundation)
    if has.has(foundation) and not had.has(foundation) { labels.push(foundation) }
    labels.push(label)
  }

  labels + designed.filter(label => not had.has(label) and not had.has(label.with_layer(:top)))
}

// Whether no step is listed twice, and no foundation after its top stitching.
fn is_in_order(saved: [Label]) -> Bool {
  var seen = Set<Label>()
  for label in saved {
    if seen.has(label) or seen.has(label.with_layer(:top)) { return false }
    seen.add(label)
  }

  true
}

pub data SavedStep { label: Label, is_reversed: Bool }

pub spec fn saved_steps(sewn: Order) -> [SavedStep] {
  sewn.steps.map(step => SavedStep {
    label: Label { shape: sewn.design.shapes[step.shape].name, layer: step.layer },
    is_reversed: step.is_reversed,
  })
}

// `added` has the positions in `order` of the steps that weren't saved, from the top of the list.
pub data Revised { order: Order, added: List<Size>, dropped: Size }

// Returns none if `saved` repeats a step or buries a foundation, even one that would be dropped.
pub fn revise(saved: [SavedStep], source: Frozen<Design>) -> Revised? {
  (before, designed) = (saved.map(step => step.label), labels_in(source))
  if not is_in_order(before) { return none }

  after = merged(before, designed)
  (had, has) = (Set.of(before), Set.of(designed))
  var added = List<Size>()
  for position, label in after {
    if not had.has(label) { added.push(position) }
  }

  Revised {
    order: try Order.of(source, directed(source, after, saved)),
    added,
    dropped: before.count(label => not has.has(label)),
  }
}

// Gives both layers of a shape the saved direction of its top stitching, if the design still allows
// that.
fn directed(source: Design, labels: [Label], saved: [SavedStep]) -> List<Step> {
  (shapes, listed) = (shapes_by_name(source), Set.of(saved))
  var steps = List<Step>()
  for label in labels {
    shape = shapes.get(label.shape) else panic("each label is one of the design's")
    is_asked = listed.has(SavedStep { label: label.with_layer(:top), is_reversed: true })
    is_reversed = is_asked and source.shapes[shape].can_reverse()
    steps.push(Step { shape, layer: label.layer, is_reversed })
  }

  steps
}

fn shapes_by_name(source: Design) -> Map<Text, Size> {
  claim every index, shape in source.shapes { result.get(shape.name) == index }

  var shapes = Map<Text, Size>()
  for index, shape in source.shapes { shapes[shape.name] = index }
  shapes
}
