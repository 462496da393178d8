// Turns a count into yes-or-no questions, and learns how likely each answer is.
//
// The count is measured by how often the rarer bit before w meets the rarer bit after it. In
// structured data that's usually never or always, so those are asked first. Otherwise it tends to
// be near what chance would give. A question is only asked if both answers are within the bounds.
import ./choices { Choice }
import ./coder { Coder, uniform }
import ./counts { Bounds, Count }
import ./predictor { Predictor, Situation }

// The margins of a table, in the 32 bits of a lane.
pub data Table { total: u32, zero_before: u32, zero_after: u32 }

inline fn Table.one_before(self) -> u32 { @total - @zero_before }
inline fn Table.one_after(self) -> u32 { @total - @zero_after }

// The count's bounds are `fewer` apart.
pub inline fn Table.situation(self) -> Situation {
  rare_before = min(@zero_before, @one_before())
  rare_after = min(@zero_after, @one_after())
  Situation {
    total: @total,
    fewer: min(rare_before, rare_after),
    more: max(rare_before, rare_after),
  }
}

// If both rare bits are the same, they meet more often as the count of 0w0 rises.
pub inline fn Table.rises(self) -> Bool {
  (@zero_before <= @one_before()) == (@zero_after <= @one_after())
}

// Writes or reads the count of a choice, and returns it. A decoder ignores `count`.
pub inline fn code_count<C: Coder>(
  edit coder: C,
  edit predictor: Predictor,
  choice: Choice,
  count: Int,
) -> Count {
  // Whatever the stream holds, the count is one that the shorter patterns allow.
  tested claim choice.margins.allows(result)

  margins = choice.margins
  table = Table {
    total: u32(margins.total),
    zero_before: u32(margins.zero_before),
    zero_after: u32(margins.zero_after),
  }

  Bounds { low, high } = margins.bounds()
  situation = table.situation()
  question = situation.first_end_question()
  meetings = if table.rises() { count - low } else { high - count }
  most = high - low
  coded = if predictor.ask(edit coder, question, meetings == 0) {
    0
  } else if most == 1 or predictor.ask(edit coder, question + 1, meetings == most) {
    most
  } else {
    code_between(edit coder, edit predictor, situation, most, meetings)
  }

  if table.rises() { low + coded } else { high - coded }
}

// Codes a number of meetings that's known to be neither 0 nor the most.
pub simd fn code_between<C: Coder>(
  edit coder: C,
  edit predictor: Predictor,
  situation: Situation,
  most: Count,
  meetings: Int,
) -> Count {
  require most >= 2
  tested claim 0 < result < most

  product = Int(situation.fewer) * Int(situation.more)
  question = situation.first_middle_question(u32(8 * product / situation.total))
  center = product.ceil_div(situation.total).clamp(1, most - 1)
  if center > 1 and predictor.ask(edit coder, question, meetings < center) {
    center
      - 1
      - code_distance(
        edit coder,
        edit predictor,
        question + 1,
        0,
        center - 2,
        center - 1 - meetings,
      )
  } else {
    center + code_distance(
      edit coder,
      edit predictor,
      question + 1,
      0,
      most - 1 - center,
      meetings - center,
    )
  }
}

// Asks which of 0, 1, 2 to 3, 4 to 7 and so on has the distance, and then where it is among those.
// It starts with the one that begins at `least`, where it asks `first_question`.
pub inline fn code_distance<C: Coder>(
  edit coder: C,
  edit predictor: Predictor,
  first_question: Int,
  least: Count,
  most: Count,
  distance: Int,
) -> Count {
  require least <= most
  tested claim result <= most

  var low = least, high: Count = min(max(2 * least - 1, 0), most), question = first_question
  while high < most and predictor.ask(edit coder, question, distance > high) {
    (low, high) = (high + 1, min(2 * high + 1, most))
    question += 1
  }

  uniform(edit coder, Bounds { low, high }, distance)
}
