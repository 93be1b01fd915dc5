// Cuts the log into pieces, each of which is a record, a fragment or damage. A piece ends after an
// end mark or before a start mark. That depends only on the two bytes beside the cut, and never on
// a size that was read, so no wreckage can hide what comes after it.
import ./frame { end_mark, start_mark }

pub spec fn is_boundary(log: [u8], at: Int) -> Bool {
  at <= 0 or at >= log.size or log[at - 1] == end_mark or log[at] == start_mark
}

// Whether `end` is the first boundary after `start`.
pub spec fn runs_to(log: [u8], start: Int, end: Int) -> Bool {
  0 <= start < end <= log.size
    and is_boundary(log, end)
    and every at in start + 1..end { not is_boundary(log, at) }
}

const marks = ascii_set("\u{1e}\n")

// Returns the first boundary after `start`.
fn piece_end(log: [u8], start: Size) -> Size {
  require start < log.size

  claim start < result <= log.size and is_boundary(log, result)
  claim every at in start + 1..result { not is_boundary(log, at) }

  if log[start] == end_mark { return start + 1 }
  at = start + 1 + (log[start + 1..].find_in(marks) else return log.size)
  if log[at] == end_mark { at + 1 } else { at }
}

// Whether these are all the boundaries of the log, in order. Each piece lies between two neighbors.
spec fn are_boundaries(log: [u8], cuts: [Size]) -> Bool {
  cuts.size > 0
    and cuts[0] == 0
    and every cut in cuts { cut <= log.size and is_boundary(log, cut) }
    and every i in 1..cuts.size {
      cuts[i - 1] < cuts[i] and every at in cuts[i - 1] + 1..cuts[i] { not is_boundary(log, at) }
    }
}

// Returns where each piece begins, and then where the last one ends.
pub fn boundaries(log: [u8]) -> List<Size> {
  claim are_boundaries(log, result) and result[result.size - 1] == log.size

  var cuts: List<Size> = [0], start: Size = 0
  while start < log.size {
    start = piece_end(log, start)
    cuts.push(start)
  }

  cuts
}

// Whether these bytes have a start mark first, an end mark last, and no other marks.
spec fn has_marks_of_a_frame(log: [u8], start: Size, end: Size) -> Bool {
  start < end <= log.size and every at in start..end {
    (log[at] == start_mark) == (at == start) and (log[at] == end_mark) == (at == end - 1)
  }
}

// The index of the first cut after `at`.
spec fn piece_holding(cuts: [Size], at: Size) -> Int {
  claim if cuts.size > 0 and cuts[0] <= at < cuts[cuts.size - 1] {
    1 <= result < cuts.size and cuts[result - 1] <= at < cuts[result]
  }

  if cuts.size < 2 { return 0 }
  if cuts[cuts.size - 2] <= at { cuts.size - 1 } else { piece_holding(cuts[..cuts.size - 1], at) }
}

// Whatever is before and after a record, it's a piece by itself.
pub proof fn every_record_is_found(log: [u8], start: Size, end: Size, payload: [u8]) {
  require frame.fits(payload), start < end <= log.size, log[start..end] == frame.encode(payload)

  spec cuts = boundaries(log)
  claim any i in 1..cuts.size { cuts[i - 1] == start and cuts[i] == end }

  // Its marks make boundaries at its ends and none between, so the piece that it starts is all of
  // it.
  prove has_marks_of_a_frame(log, start, end)
  spec found = piece_holding(cuts, start)
  prove cuts[found - 1] == start and cuts[found] == end
}

// Whatever a payload holds, no record begins inside its frame, even if that was cut short. So text
// in a remark can't pass for a record.
pub proof fn no_record_begins_inside_another(log: [u8], start: Size, written: Size, payload: [u8]) {
  require frame.fits(payload), written <= frame.encode(payload).size, start + written <= log.size
  require log[start..start + written] == frame.encode(payload)[..written]

  claim every from in start + 1..start + written {
    every to in from..=log.size { not frame.is_intact(log[from..to]) }
  }
}
