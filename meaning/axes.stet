// Decides which side is which.

import ../readings { Axis }

// Gives the sides with no label the axes of `order` that no label took. If there aren't enough to
// go around, the order isn't meant for such a size, and all of those sides stay unknown.
pub fn assign_axes(labels: [Axis?], order: [Axis]) -> List<Axis?> {
  claim result.size == labels.size
  claim every index, label in labels {
    if label is not none { result[index] == label } else { is_spare(result[index], labels, order) }
  }

  claim if has_no_repeat(labels) { has_no_repeat(result) }
  claim follows_order(result, labels, order)

  var axes = copy labels
  for index, label in labels {
    invariant axes.size == labels.size and axes[index..] == labels[index..]
    invariant every at in 0..index {
      if labels[at] is not none {
        axes[at] == labels[at]
      } else {
        axes[at] is not none
          and axes[at]
            == order.first_where(axis => not labels.has(axis) and not axes[..at].has(axis))
      }
    }

    invariant spare_count(axes, order) + labels[..index].count(each => each is none)
      == spare_count(labels, order)

    if label is not none { continue }
    axes[index] = order.first_where(axis => not axes.has(axis)) else return copy labels
  }

  axes
}

// Says that each side with no label has the first axis of the order that was still free, if there
// are enough for all of them, and otherwise has none.
pub spec fn follows_order(axes: [Axis?], labels: [Axis?], order: [Axis]) -> Bool {
  if labels.count(label => label is none) > spare_count(labels, order) { return axes == labels }
  axes.size == labels.size and every index, label in labels {
    label is not none
      or (axes[index] is not none
        and axes[index]
          == order.first_where(axis => not labels.has(axis) and not axes[..index].has(axis)))
  }
}

spec fn spare_count(taken: [Axis?], order: [Axis]) -> Int {
  Axis.all.count(axis => order.has(axis) and not taken.has(axis))
}

spec fn is_spare(axis: Axis?, labels: [Axis?], order: [Axis]) -> Bool {
  if axis is some(found) { order.has(found) and not labels.has(axis) } else { true }
}

pub spec fn has_no_repeat(axes: [Axis?]) -> Bool {
  every i in 0..axes.size {
    every j in 0..i { axes[i] is none or axes[i] != axes[j] }
  }
}

// Returns the index of the first label that an earlier side has too.
pub fn find_repeat(labels: [Axis?]) -> Size? {
  claim (result is none) == has_no_repeat(labels)
  claim if result is some(index) { index < labels.size }

  for index, label in labels {
    if label is not none and labels[..index].has(label) { return index }
  }

  none
}
