// Counts the collisions of a sample that survive limits.
import ./collision { Collision, Measure, top_reading }
import ./selection { Limit, Selection }

// A collision survives if every limit holds of it. A reading that's right on a limit is kept.
pub spec fn survives(event: Collision, limits: [Limit]) -> Bool {
  every limit in limits {
    limit.low <= event.readings[Int(limit.measure)] <= limit.high
  }
}

fn is_kept(event: Collision, limits: [Limit]) -> Bool {
  claim result == survives(event, limits)

  for limit in limits {
    reading = event.reading(limit.measure)
    if reading < limit.low or reading > limit.high { return false }
  }

  true
}

pub fn survivors(sample: [Collision], limits: [Limit]) -> Size {
  claim result == sample.count(event => survives(event, limits))

  sample.count(event => is_kept(event, limits))
}

pub proof fn order_is_ignored(sample: [Collision], a: [Limit], b: [Limit]) {
  require is_permutation(a, b)

  claim survivors(sample, a) == survivors(sample, b)
}

// Another limit never brings a collision back.
pub proof fn limits_only_remove(sample: [Collision], fewer: [Limit], more: [Limit]) {
  require every limit in fewer { more.has(limit) }

  claim survivors(sample, more) <= survivors(sample, fewer) <= sample.size
}

// What a row of the table shows of one sample.
pub data RowCounts { alone: Size, without: Size }

pub fn for_row(sample: [Collision], selection: Selection, measure: Measure) -> RowCounts {
  claim result.alone == sample.count(event => survives(event, [selection.limit(measure)]))
  claim result.without == sample.count(event => survives(event, selection.others(measure)))

  RowCounts {
    alone: survivors(sample, [selection.limit(measure)]),
    without: survivors(sample, selection.others(measure)),
  }
}

// For each reading of one measurement, the survivors that have it.
pub fn histogram(sample: [Collision], limits: [Limit], measure: Measure) -> List<Size> {
  claim result.size == top_reading + 1
  claim every reading in 0..=top_reading {
    result[reading]
      == sample.count(event => survives(event, limits) and event.readings[Int(measure)] == reading)
  }

  var bins = List<Size>.filled(top_reading + 1, 0)
  for event in sample {
    if is_kept(event, limits) { bins[event.reading(measure)] += 1 }
  }

  bins
}
