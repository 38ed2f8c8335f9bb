// Lemmas about the labels of an order's steps.
part of revision

pub proof fn saved_steps_have_labels(sewn: Order) {
  claim saved_steps(sewn).map(step => step.label) == labels_of(sewn)
  claim saved_steps(sewn).size > 0
}

proof fn has_designed_labels(sewn: Order) {
  claim has_foundations_first(labels_of(sewn))
  claim every label: Label {
    labels_of(sewn).has(label) == is_designed(sewn.design.shapes, label)
  }
}

proof fn directions_are_kept(sewn: Order, steps: [Step]) {
  require is_directed(sewn.design, labels_of(sewn), saved_steps(sewn), steps)
  claim steps == sewn.steps
}

proof fn has_same_differences(before: [Label], designed: [Label], after: [Label]) {
  require every label: Label { after.has(label) == designed.has(label) }
  claim before.filter(label => designed.has(label)) == before.filter(label => after.has(label))
  claim count_missing(before, designed) == count_missing(before, after)
}
