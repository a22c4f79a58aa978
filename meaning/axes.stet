// Decides which side is which.

import ../readings { Axis }

// Gives the sides with no label the axes of `order` that no label took. If there aren't enough to
// go around, the order isn't meant for such a size, and all of those sides stay unknown.
pub fn assign_axes(labels: [Axis?], order: [Axis]) -> List<Axis?> {
  claim result.size == labels.size
  claim every index, label in labels {
    if label is not none { result[index] == label } else { is_spare(result[index], labels, order) }
  }

  claim if has_no_repeat(labels) { has_no_repeat(result) }

  var axes = copy labels
  for index, label in labels {
    if label is not none { continue }
    axes[index] = order.first_where(axis => not axes.has(axis)) else return copy labels
  }

  axes
}

spec fn is_spare(axis: Axis?, labels: [Axis?], order: [Axis]) -> Bool {
  if axis is some(found) { order.has(found) and not labels.has(axis) } else { true }
}

pub spec fn has_no_repeat(axes: [Axis?]) -> Bool {
  every i in 0..axes.size {
    every j in 0..i { axes[i] is none or axes[i] != axes[j] }
  }
}

// Returns the index of the first label that an earlier side has too.
pub fn find_repeat(labels: [Axis?]) -> Size? {
  claim (result is none) == has_no_repeat(labels)
  claim if result is some(index) { index < labels.size }

  for index, label in labels {
    if label is not none and labels[..index].has(label) { return index }
  }

  none
}
