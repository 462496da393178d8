// Learns how often each of the model's questions is answered yes, in each kind of situation.
import ./coder { Coder }
import ./counts { Count }

// What both sides know of a pattern w before its count is coded. `rare_before` is how often w comes
// after the bit that it follows less often, and `rare_after` is the same for the bit after it.
pub data Situation { total: Count, rare_before: Count, rare_after: Count, length: Size }

const question_count = 34
const scale_count = 12

// After this many answers, a counter forgets old ones as fast as it learns new ones.
const memory = 255

data Counter { chance: u16 = 1 << 15, seen: u16 = 0 }

pub type Predictor { counters: List<Counter>, context: Size }

pub fn Predictor.new() -> Predictor {
  Predictor { counters: List.filled(question_count * scale_count.pow(3), Counter {}), context: 0 }
}

// Sets the situation for the questions that follow.
pub fn Predictor.enter(edit self, situation: Situation) {
  rare = scale(situation.rare_before) * scale_count + scale(situation.rare_after)
  @context = rare * scale_count + scale(situation.total)
}

pub fn Predictor.ask<C: Coder>(edit self, edit coder: C, question: Int, answer: Bool) -> Bool {
  edit counter = @counters[@context * question_count + question]
  is_yes = coder.ask(Int(counter.chance), answer)
  target = if is_yes { 65_535 } else { 1 }
  counter.chance = u16(counter.chance + (target - Int(counter.chance)) / (Int(counter.seen) + 2))
  counter.seen = min(counter.seen + 1, memory)
  is_yes
}

fn scale(count: Count) -> Int { min(u64(count).bit_width(), scale_count - 1) }
