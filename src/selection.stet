// The table of limits that the player edits.
import ./collision { Measure, Reading, measure_count, top_reading }

// A row of the table. Both ends are included.
pub data Limit { measure: Measure, low: Reading = 0, high: Reading = top_reading } where low <= high

pub type Side = lower | upper

pub fn Limit.end(self, side: Side) -> Reading {
  match side {
    :lower => @low
    :upper => @high
  }
}

// An end stops at the edge of the scale, and at the other end.
pub fn Limit.moved(self, side: Side, steps: i8) -> Limit {
  wanted = Int(@end(side)) + Int(steps)
  match side {
    :lower => Limit { ..self, low: u8(wanted.clamp(0, Int(@high))) }
    :upper => Limit { ..self, high: u8(wanted.clamp(Int(@low), top_reading)) }
  }
}

// Every limit that moving one end can make.
pub fn Limit.placements(self, side: Side) -> List<Limit> {
  match side {
    :lower => List.filled_by(Int(@high) + 1, low => Limit { ..self, low: u8(low) })
    :upper => List.filled_by(top_reading - Int(@low) + 1, gap => Limit {
      ..self,
      high: u8(Int(@low) + gap),
    })
  }
}

pub type Selection { pub readonly limits: [Limit; measure_count] }
  // Each measurement has exactly one row.
  claim every row in 0..measure_count { Int(@limits[row].measure) == row }

// A table that lets everything through.
pub fn Selection.new() -> Selection {
  claim every limit in result.limits { limit.low == 0 and limit.high == top_reading }

  Selection {
    limits: [
      Limit { measure: :mass },
      Limit { measure: :energy },
      Limit { measure: :angle },
      Limit { measure: :missing },
      Limit { measure: :tracks },
      Limit { measure: :flight },
    ],
  }
}

pub fn Selection.limit(self, measure: Measure) -> Limit {
  claim result.measure == measure and @limits.has(result)

  @limits[Int(measure)]
}

// The same table, with `limit` in its measurement's row.
pub fn Selection.replacing(self, limit: Limit) -> Selection {
  claim every measure: Measure {
    result.limit(measure) == if measure == limit.measure { limit } else { @limit(measure) }
  }

  var limits = @limits
  limits[Int(limit.measure)] = limit
  Selection { limits }
}

// Every row but this measurement's.
pub fn Selection.others(self, measure: Measure) -> List<Limit> {
  claim every limit: Limit {
    result.has(limit) == (@limits.has(limit) and limit.measure != measure)
  }

  @limits.filter(limit => limit.measure != measure)
}
