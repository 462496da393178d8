// Learns how often each of the model's questions is answered yes, in each kind of situation.
//
// Any change to the numbers here changes the compressed format.
import ./coder { Coder }
import ./counts { Count }

// What both sides know of a pattern w before its count is coded. On each side of w, one bit is the
// rarer. `fewer` and `more` are how often those two bits occur there.
pub data Situation { total: Count, fewer: Count, more: Count } where 1 <= fewer <= more <= total / 2

// A distance is below 2^30, so it takes at most this many doublings to reach.
pub type Doubling = Int where 0 <= it < doublings

pub type Question = is_never | is_always | is_below_chance | is_farther(Doubling)

const doublings = 30

// How many values each feature of a situation can take.
const sizes = 13
const rarities = 9
const gaps = 5
const spreads = 64
const small_sizes = 9

const end_counters = sizes * rarities * gaps * 2 * 2
const middle_counters = spreads * small_sizes * 2 * (1 + doublings)

// A counter is the average of its answers, until it has seen this many. Then old ones fade.
const memory = 400
const rates: List<u16> = List.filled_by(memory + 1, seen => u16((2 << 16) / (2 * seen + 3)))

// The chance is out of 2^32, so that small steps aren't lost when an answer is all but certain.
data Counter { chance: u32 = 1 << 31, seen: u32 = 0 }

pub type Predictor { counters: List<Counter> }

pub fn Predictor.new() -> Predictor {
  Predictor { counters: List.filled(end_counters + middle_counters, Counter {}) }
}

// Writes or reads the answer to a question, and learns from it.
pub inline fn Predictor.ask<C: Coder>(
  edit self,
  edit coder: C,
  situation: Situation,
  question: Question,
  answer: Bool,
) -> Bool {
  edit counter = @counters[counter_for(situation, question)]
  chance = Int(counter.chance)
  is_yes = coder.ask(max(chance >> 16, 1), answer)
  target = Int(is_yes) * Int(u32.max_value())
  counter.chance = u32(chance + (((target - chance) * Int(rates[counter.seen])) >> 16))
  counter.seen = min(counter.seen + 1, memory)
  is_yes
}

inline fn counter_for(situation: Situation, question: Question) -> Int {
  match question {
    :is_never => 2 * end_context(situation)
    :is_always => 2 * end_context(situation) + 1
    :is_below_chance => end_counters + (1 + doublings) * middle_context(situation)
    :is_farther(step) => end_counters + (1 + doublings) * middle_context(situation) + 1 + step
  }
}

// Whether a count is at one of its bounds depends on how wide those are, and on the table's shape.
inline fn end_context(situation: Situation) -> Int {
  Situation { total, fewer, more } = situation
  size = min(scale(fewer), sizes - 1)
  rarity = min(scale(Int(u32(2 * total) / u32(more))) - scale(4), rarities - 1)
  gap = if fewer == more { 0 } else { min((u32(more) / u32(fewer)).bit_width(), gaps - 1) }
  ((size * rarities + rarity) * gaps + gap) * 2 + parity(situation)
}

// How far a count strays from what chance would give depends on how much that is.
inline fn middle_context(situation: Situation) -> Int {
  Situation { total, fewer, more } = situation
  spread = scale(8 * fewer * more / total)
  (spread * small_sizes + min(fewer, small_sizes - 1)) * 2 + parity(situation)
}

// In data that occurs twice, all the counts are even.
inline fn parity(situation: Situation) -> Int {
  (situation.total | situation.fewer | situation.more) & 1
}

// Returns about twice the logarithm of a number. The numbers up to 4 are their own scales.
inline fn scale(number: Int) -> Int {
  dropped = max(u64(number).bit_width() - 2, 0)
  2 * dropped + (number >> dropped)
}
