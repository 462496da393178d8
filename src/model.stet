// Turns a count into yes-or-no questions, and learns how likely each answer is.
//
// The count is measured by how often the rarer bit before w meets the rarer bit after it. In
// structured data that's usually never or always, so those are asked first. Otherwise it tends to
// be near what chance would give. A question is only asked if both answers are within the bounds.
import ./choices { Channel, Choice, Choices }
import ./coder { Coder, uniform }
import ./counts { Bounds, Count, Margins }
import ./lanes
import ./predictor { Predictor, Situation }

pub data Model<C: Coder> { coder: C, predictor: Predictor }

pub Model<C: Coder> is Channel {
  inline fn pass(edit self, choice: Choice, count: Int) -> Count {
    code_count(edit @coder, edit @predictor, choice, count)
  }

  fn pass_all(edit self, edit choices: Choices) {
    for at in 0..choices.size {
      choice = Choice.of(choices.margins(at), choices.length) else panic("it leaves a choice")
      choices.counts[at] = u32(code_count(edit @coder, edit @predictor, choice, choices.counts[at]))
    }

    lanes.store(edit choices.counts, choices.size, [u32(0); lanes.width])
  }

  inline fn has_run_out(self) -> Bool { @coder.has_run_out() }
}

// Writes or reads the count of a choice, and returns it. A decoder ignores `count`.
pub inline fn code_count<C: Coder>(
  edit coder: C,
  edit predictor: Predictor,
  choice: Choice,
  count: Int,
) -> Count {
  // Whatever the stream holds, the count is one that the shorter patterns allow.
  claim choice.margins.allows(result)

  Margins { total, zero_before, zero_after } = choice.margins
  Bounds { low, high } = choice.margins.bounds()
  rare_before = min(zero_before, total - zero_before)
  rare_after = min(zero_after, total - zero_after)
  situation = Situation {
    total,
    fewer: min(rare_before, rare_after),
    more: max(rare_before, rare_after),
  }

  // If both rare bits are the same, they meet more often as the count of 0w0 rises.
  rises = (2 * zero_before <= total) == (2 * zero_after <= total)
  meetings = if rises { count - low } else { high - count }
  most = high - low
  coded = if predictor.ask(edit coder, situation, :is_never, meetings == 0) {
    0
  } else if most == 1 or predictor.ask(edit coder, situation, :is_always, meetings == most) {
    most
  } else {
    code_between(edit coder, edit predictor, situation, most, meetings)
  }

  if rises { low + coded } else { high - coded }
}

// Codes a number of meetings that's known to be neither 0 nor the most.
fn code_between<C: Coder>(
  edit coder: C,
  edit predictor: Predictor,
  situation: Situation,
  most: Count,
  meetings: Int,
) -> Count {
  require most >= 2
  claim 0 < result < most

  by_chance = (situation.fewer * situation.more).ceil_div(situation.total)
  center = by_chance.clamp(1, most - 1)
  if center > 1 and predictor.ask(edit coder, situation, :is_below_chance, meetings < center) {
    center
      - 1
      - code_distance(edit coder, edit predictor, situation, center - 2, center - 1 - meetings)
  } else {
    center
      + code_distance(edit coder, edit predictor, situation, most - 1 - center, meetings - center)
  }
}

// Asks which of 0, 1, 2 to 3, 4 to 7 and so on has the distance, and then where it is among those.
fn code_distance<C: Coder>(
  edit coder: C,
  edit predictor: Predictor,
  situation: Situation,
  most: Count,
  distance: Int,
) -> Count {
  claim result <= most

  var low: Count = 0, high: Count = 0, step = 0
  while high < most and predictor.ask(edit coder, situation, :is_farther(step), distance > high) {
    (low, high) = (high + 1, min(2 * high + 1, most))
    step += 1
  }

  uniform(edit coder, Bounds { low, high }, distance)
}
