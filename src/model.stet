// Turns a count into yes-or-no questions, and learns how likely each answer is.
//
// The count is measured by how often the rarer bit before w meets the rarer bit after it. In
// structured data that's usually never or always, so those are asked first. Otherwise it tends to
// be near what chance would give. A question is only asked if both answers are within the bounds.
import masks { Lane16 }
import ./choices { Choice, Choices }
import ./coder { Coder, uniform }
import ./counts { Bounds, Count, Margins }
import ./lanes { Lanes }
import ./predictor {
  Doubling, Predictor, Situation, doublings, first_end_question, first_middle_question,
}

pub inline fn situation_of(margins: Margins) -> Situation {
  require margins.leaves_choice()
  claim result.total == margins.total
  claim result.fewer == margins.bounds().high - margins.bounds().low

  Margins { total, zero_before, zero_after } = margins
  rare_before = min(zero_before, total - zero_before)
  rare_after = min(zero_after, total - zero_after)
  Situation { total, fewer: min(rare_before, rare_after), more: max(rare_before, rare_after) }
}

// Sixteen tables. `high` is the upper bound of each count, and `rises` is as in `code_count`.
pub data Tables { total: Lanes, fewer: Lanes, more: Lanes, high: Lanes, rises: Lanes }

// The sixteen choices from `at` on. Past the last one, a table has no rows.
pub inline fn Tables.at(choices: Choices, at: Size) -> Tables {
  require at < choices.size
  claim every k in 0..lanes.width {
    if at + k < choices.size { result.has(k, choices, at + k) } else { result.fewer[k] == 0 }
  }

  claim every k in 0..lanes.width { result.fewer[k] <= result.high[k] }

  Tables.of(
    choices.lanes_at(choices.totals, at),
    choices.lanes_at(choices.zero_befores, at),
    choices.lanes_at(choices.zero_afters, at),
  )
}

// Whether a lane has a choice's bounds, and keeps the rule on Situation.
pub spec fn Tables.has(self, k: Int, choices: Choices, at: Int) -> Bool {
  require 0 <= k < lanes.width, 0 <= at < choices.size

  (total, before, after) = (choices.totals[at], choices.zero_befores[at], choices.zero_afters[at])
  @total[k] == total
    and @high[k] == min(before, after)
    and @high[k] - @fewer[k] == max(0, before + after - total)
    and 1 <= @fewer[k] <= @more[k] <= total / 2
    and (@rises[k] != 0) == ((2 * before <= total) == (2 * after <= total))
}

inline fn Tables.of(total: Lanes, zero_before: Lanes, zero_after: Lanes) -> Tables {
  proved require every k in 0..lanes.width { max(zero_before[k], zero_after[k]) <= total[k] }

  // Each lane has the same bounds as `Margins.bounds` gives.
  claim every k in 0..lanes.width {
    Int(result.high[k]) == min(Int(zero_before[k]), Int(zero_after[k]))
      and Int(result.high[k]) - Int(result.fewer[k])
        == max(0, Int(zero_before[k]) + Int(zero_after[k]) - Int(total[k]))
  }

  claim result.total == total
  claim every k in 0..lanes.width {
    result.fewer[k] <= result.more[k] <= total[k] / 2
      and (result.rises[k] != 0)
        == ((2 * zero_before[k] <= total[k]) == (2 * zero_after[k] <= total[k]))
  }

  (one_before, one_after) = (lanes.subtract(total, zero_before), lanes.subtract(total, zero_after))
  rare_before = lanes.of(k => min(zero_before[k], one_before[k]))
  rare_after = lanes.of(k => min(zero_after[k], one_after[k]))
  Tables {
    total,
    fewer: lanes.of(k => min(rare_before[k], rare_after[k])),
    more: lanes.of(k => max(rare_before[k], rare_after[k])),
    high: lanes.of(k => min(zero_before[k], zero_after[k])),
    rises: lanes.of(k => u32((zero_before[k] <= one_before[k]) == (zero_after[k] <= one_after[k]))),
  }
}

pub inline fn Tables.first_end_question(self, k: Lane16) -> u32 {
  first_end_question(@total[k], @fewer[k], @more[k])
}

pub inline fn Tables.first_middle_question(self, k: Lane16, eighths: u32) -> u32 {
  first_middle_question(@total[k], @fewer[k], @more[k], eighths)
}

// These two undo each other. A count that's outside its bounds wraps round to too many meetings.
pub inline fn Tables.meetings(self, counts: Lanes) -> Lanes {
  claim every k in 0..lanes.width {
    if @high[k] - @fewer[k] <= counts[k] <= @high[k] { result[k] == @meetings_for(k, counts[k]) }
  }

  @flipped(lanes.of(k => @high[k] -% counts[k]))
}

pub inline fn Tables.counts(self, meetings: Lanes) -> Lanes {
  proved require every k in 0..lanes.width { meetings[k] <= @fewer[k] <= @high[k] }
  claim every k in 0..lanes.width { meetings[k] == @meetings_for(k, result[k]) }

  lanes.subtract(@high, @flipped(meetings))
}

pub spec fn Tables.meetings_for(self, k: Int, count: Int) -> Int {
  require 0 <= k < lanes.width

  if @rises[k] != 0 { count - (@high[k] - @fewer[k]) } else { @high[k] - count }
}

inline fn Tables.flipped(self, numbers: Lanes) -> Lanes {
  claim every k in 0..lanes.width {
    if numbers[k] <= @fewer[k] {
      result[k] == if @rises[k] != 0 { @fewer[k] - numbers[k] } else { numbers[k] }
    }
  }

  rest = lanes.of(k => @fewer[k] -% numbers[k])
  lanes.of(k => if @rises[k] != 0 { rest[k] } else { numbers[k] })
}

// Writes or reads the count of a choice, and returns it. A decoder ignores `count`.
pub inline fn code_count<C: Coder>(
  edit coder: C,
  edit predictor: Predictor,
  choice: Choice,
  count: Count,
) -> Count {
  // Whatever the stream holds, the count is one that the shorter patterns allow.
  claim choice.margins.allows(result)

  // The encoder's answers lead to the count that it was given.
  claim if C.is_encoder() and choice.margins.allows(count) { result == count }

  Margins { total, zero_before, zero_after } = choice.margins
  Bounds { low, high } = choice.margins.bounds()
  situation = situation_of(choice.margins)
  question = first_end_question(u32(total), u32(situation.fewer), u32(situation.more))
  predictor.make_room(total)

  // If both rare bits are the same, they meet more often as the count of 0w0 rises.
  rises = (2 * zero_before <= total) == (2 * zero_after <= total)
  meetings = if rises { count - low } else { high - count }
  most = situation.fewer
  coded = if predictor.ask(edit coder, question, meetings == 0) {
    0
  } else if most == 1 or predictor.ask(edit coder, question + 1, meetings == most) {
    most
  } else {
    code_between(edit coder, edit predictor, situation, meetings)
  }

  if rises { low + coded } else { high - coded }
}

// Codes a number of meetings that's known to be neither 0 nor the most.
pub simd fn code_between<C: Coder>(
  edit coder: C,
  edit predictor: Predictor,
  situation: Situation,
  meetings: SafeInt,
) -> Count {
  require situation.fewer >= 2, situation.total <= predictor.room
  claim 0 < result < situation.fewer
  claim if C.is_encoder() and 0 < meetings < situation.fewer { result == meetings }
  claim predictor.room == old predictor.room

  Situation { total, fewer, more } = situation
  product = fewer * more
  prove 4 * product <= total * total
  eighths = 8 * product / total
  question = first_middle_question(u32(total), u32(fewer), u32(more), u32(eighths))
  center = product.ceil_div(total).clamp(1, fewer - 1)
  if center > 1 and predictor.ask(edit coder, question, meetings < center) {
    distance = center - 1 - meetings
    center - 1 - code_distance(edit coder, edit predictor, question, 0, center - 2, distance)
  } else {
    distance = meetings - center
    center + code_distance(edit coder, edit predictor, question, 0, fewer - 1 - center, distance)
  }
}

// Asks which of 0, 1, 2 to 3, 4 to 7 and so on has the distance, and then where it is among those.
// It skips the first few of them. Their questions come after `middle_question`.
pub inline fn code_distance<C: Coder>(
  edit coder: C,
  edit predictor: Predictor,
  middle_question: u32,
  skipped: Doubling,
  most: Count,
  distance: Int,
) -> Count {
  spec least = (1 << skipped) / 2
  require (1 << skipped) / 2 <= most < 1 << 29
  require middle_question + doublings < predictor.counters.size
  claim least <= result <= most
  claim if C.is_encoder() and least <= distance <= most { result == distance }
  claim predictor.room == old predictor.room

  var step: Doubling = skipped
  var low: Count = (1 << step) / 2, high: Count = min((1 << step) - 1, most)
  while high < most
      and predictor.ask(edit coder, Int(middle_question) + 1 + step, distance > high) {
    invariant least <= low <= high and high == min((1 << step) - 1, most)
    invariant if C.is_encoder() and least <= distance { low <= distance }

    (low, high) = (high + 1, min(2 * high + 1, most))
    step += 1
  }

  uniform(edit coder, Bounds { low, high }, distance)
}
