// Brings a saved order up to date with a design that has gained or lost steps since.
part proofs/revision

import ./design { Design, Layer, Shape, Step }
import ./order { Order }

// What a step is known by from one version of a design to the next. `shape` is a name.
pub data Label { shape: Text, layer: Layer }

fn Label.with_layer(self, layer: Layer) -> Label { Label { ..self, layer } }

spec fn label_of(source: Design, step: Step) -> Label {
  Label { shape: source.shapes[step.shape].name, layer: step.layer }
}

pub spec fn labels_of(sewn: Order) -> [Label] {
  sewn.steps.map(step => label_of(sewn.design, step))
}

spec fn is_designed(shapes: [Shape], label: Label) -> Bool {
  any shape in shapes {
    shape.name == label.shape and (label.layer is :top or shape.foundation is not none)
  }
}

// Whether the steps that two lists share come in the same order in both.
pub spec fn keeps_order(before: [Label], after: [Label]) -> Bool {
  after.filter(label => before.has(label)) == before.filter(label => after.has(label))
}

// How many of these steps aren't among the others.
pub spec fn count_missing(labels: [Label], others: [Label]) -> Int {
  labels.count(label => not others.has(label))
}

// The labels of a design's steps, in the order that it's written in.
fn labels_in(source: Design) -> List<Label> {
  claim every label: Label { result.has(label) == is_designed(source.shapes, label) }

  var labels = List<Label>()
  for shape in source.shapes {
    if shape.foundation is not none { labels.push(Label { shape: shape.name, layer: :foundation }) }
    labels.push(Label { shape: shape.name, layer: :top })
  }

  labels
}

// Drops the saved steps that aren't designed, and adds the new ones as late as they can go. That's
// at the end, except for a foundation whose top stitching was saved.
fn merged(saved: [Label], designed: [Label]) -> List<Label> {
  proved require every label in designed { designed.has(Label { ..label, layer: :top }) }
  claim every label: Label { result.has(label) == designed.has(label) }
  claim result.filter(label => saved.has(label)) == saved.filter(label => designed.has(label))
  claim if every label: Label { saved.has(label) == designed.has(label) } { result == saved }

  (on_sheet, in_design) = (Set.of(saved), Set.of(designed))
  var labels = List<Label>()
  for index, label in saved {
    invariant every other: Label {
      labels.has(other)
        == (designed.has(other)
          and (saved[..index].has(other)
            or (not saved.has(other) and saved[..index].has(Label { ..other, layer: :top }))))
    }

    invariant labels.filter(other => saved.has(other))
      == saved[..index].filter(other => designed.has(other))
    invariant if every other: Label { saved.has(other) == designed.has(other) } {
      labels == saved[..index]
    }

    if not in_design.has(label) { continue }
    foundation = label.with_layer(:foundation)
    if in_design.has(foundation) and not on_sheet.has(foundation) { labels.push(foundation) }
    labels.push(label)
  }

  labels
    + designed.filter(label => not on_sheet.has(label) and not on_sheet.has(label.with_layer(:top)))
}

spec fn has_foundations_first(labels: [Label]) -> Bool {
  every later in 0..labels.size {
    every earlier in 0..later {
      if labels[earlier].shape == labels[later].shape {
        labels[earlier].layer is :foundation and labels[later].layer is :top
      }
    }
  }
}

// Whether no step is listed twice, and no foundation after its top stitching.
fn is_in_order(saved: [Label]) -> Bool {
  claim result == has_foundations_first(saved)

  var seen = Set<Label>()
  for index, label in saved {
    invariant every other: Label { seen.has(other) == saved[..index].has(other) }

    if seen.has(label) or seen.has(label.with_layer(:top)) { return false }
    seen.add(label)
  }

  true
}

pub data SavedStep { label: Label, is_reversed: Bool }

pub spec fn saved_steps(sewn: Order) -> [SavedStep] {
  sewn.steps.map(step => SavedStep {
    label: label_of(sewn.design, step),
    is_reversed: step.is_reversed,
  })
}

// `added` has the positions in `order` of the steps that weren't saved, from the top of the list.
pub data Revised { order: Order, added: List<Size>, dropped: Size }

// Whether `revised` keeps the order of the steps in `before`, and accounts for every difference.
pub spec fn is_revision_of(before: [Label], revised: Revised) -> Bool {
  after = labels_of(revised.order)
  keeps_order(before, after)
    and revised.added.size == count_missing(after, before)
    and revised.dropped == count_missing(before, after)
}

// Returns none if `saved` repeats a step or buries a foundation, even one that would be dropped.
pub fn revise(saved: [SavedStep], source: Frozen<Design>) -> Revised? {
  claim if result is some(revised) {
    identical(revised.order.design, source)
      and is_revision_of(saved.map(step => step.label), revised)
  }

  claim every sewn: Order {
    if identical(sewn.design, source) and saved == saved_steps(sewn) {
      result is some(revised) and revised.order.steps == sewn.steps and revised.dropped == 0
    }
  }

  (before, designed) = (saved.map(step => step.label), labels_in(source))
  prove every sewn: Order {
    if identical(sewn.design, source) and saved == saved_steps(sewn) {
      has_foundations_first(before)
        and every label: Label { before.has(label) == designed.has(label) }
    }
  } by {
    prove before == labels_of(sewn)
    has_designed_labels(sewn)
  }

  if not is_in_order(before) { return none }

  after = merged(before, designed)
  (on_sheet, in_design) = (Set.of(before), Set.of(designed))
  var added = List<Size>()
  for position, label in after {
    invariant added.size == count_missing(after[..position], before)

    if not on_sheet.has(label) { added.push(position) }
  }

  steps = directed(source, after, saved)
  prove every sewn: Order {
    if identical(sewn.design, source) and saved == saved_steps(sewn) { steps == sewn.steps }
  } by {
    prove after == before
    directions_are_kept(sewn, steps)
  }

  opening = try Order.of(source, steps)
  prove labels_of(opening) == after
  proof has_same_differences(before, designed, after)
  Revised { order: opening, added, dropped: before.count(label => not in_design.has(label)) }
}

spec fn is_directed(source: Design, labels: [Label], saved: [SavedStep], steps: [Step]) -> Bool {
  steps.size == labels.size and every position, step in steps {
    step.shape < source.shapes.size
      and label_of(source, step) == labels[position]
      and step.is_reversed
        == (order.is_reversible(source, step.shape) and saved.has(SavedStep {
          label: Label { ..labels[position], layer: :top },
          is_reversed: true,
        }))
  }
}

// Gives both layers of a shape the saved direction of its top stitching, if the design still allows
// that.
fn directed(source: Design, labels: [Label], saved: [SavedStep]) -> List<Step> {
  proved require every label in labels { is_designed(source.shapes, label) }
  claim is_directed(source, labels, saved, result)

  (shapes, listed) = (shapes_by_name(source), Set.of(saved))
  var steps = List<Step>()
  for label in labels {
    shape = shapes.get(label.shape) else panic("each label is one of the design's")
    is_asked = listed.has(SavedStep { label: label.with_layer(:top), is_reversed: true })
    is_reversed = is_asked and source.shapes[shape].can_reverse()
    steps.push(Step { shape, layer: label.layer, is_reversed })
  }

  steps
}

fn shapes_by_name(source: Design) -> Map<Text, Size> {
  claim every index, shape in source.shapes { result.get(shape.name) == index }

  var shapes = Map<Text, Size>()
  for index, shape in source.shapes { shapes[shape.name] = index }
  shapes
}
