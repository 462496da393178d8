// Learns how often each of the model's questions is answered yes, in each kind of situation.
//
// Any change to the numbers here changes the compressed format.
import ./coder { Chance, Coder, ask }
import ./counts { Count }

// What both sides know of a pattern w before its count is coded. On each side of w, one bit is the
// rarer. `fewer` and `more` are how often those two bits occur there.
pub data Situation { total: u32, fewer: u32, more: u32 }

// A distance is below 2^30, so it takes at most this many doublings to reach.
const doublings = 30

// How many values each feature of a situation can take.
const sizes = 13
const rarities = 9
const gaps = 5
const small_sizes = 9

// A *question* is the number of its counter, which is different in each kind of situation.
const end_questions = sizes * rarities * gaps * 2 * 2

// The question whose two answers are always as likely as each other.
pub const toss = end_questions
const first_middle = toss + 1

// A counter is the average of its answers, until it has seen this many. Then old ones fade.
const memory = 400

// How many answers a counter has seen. The toss's counter is `frozen`, and learns nothing.
type Age = u16 where it <= frozen
const frozen = memory + 1

// `rate` is the weight of a counter's next answer, out of 2^16.
data Stage { rate: u16, next: Age }

const stages: [Stage; frozen + 1] = make_stages()

fn make_stages() -> [Stage; frozen + 1] {
  var all = [Stage { rate: 0, next: frozen }; frozen + 1]
  for age in 0..=memory {
    all[age] = Stage { rate: u16((2 << 16) / (2 * age + 3)), next: u16(min(age + 1, memory)) }
  }

  all
}

// `exact` is out of 2^32, so that small steps aren't lost when an answer is all but certain.
// `rounded` is the same for the coder, which would otherwise wait for it to be worked out.
pub type Counter { exact: u32 = 1 << 31, rounded: Rounded = 1 << 15, age: Age = 0 }

type Rounded = u16 where it >= 1

pub inline fn Counter.chance(self) -> Chance { @rounded }

pub inline fn Counter.learn(edit self, is_yes: Bool) {
  (before, stage) = (Int(@exact), stages[Int(@age)])
  target = if is_yes { Int(u32.max_value()) } else { 0 }
  exact = u32(before + (((target - before) * Int(stage.rate)) >> 16))
  self = Counter { exact, rounded: u16(max(exact >> 16, 1)), age: stage.next }
}

pub type Predictor { pub counters: List<Counter> }

// Makes the counters that a circle of so many bits can need.
pub fn Predictor.new(size: Count) -> Predictor {
  count = middle_question(scale(u32(2 * size)) + 1, 0, 0)
  var counters = List.filled(count, Counter {})
  counters[toss].age = frozen
  Predictor { counters }
}

// Writes or reads the answer to a question, and learns from it.
pub inline fn Predictor.ask<C: Coder>(
  edit self,
  edit coder: C,
  question: Int,
  answer: Bool,
) -> Bool {
  edit counter = @counters[question]
  is_yes = ask(edit coder, counter.chance(), answer)
  counter.learn(is_yes)
  is_yes
}

// Returns the question of whether the rare bits never meet. The next is whether they always do.
// That depends on how wide the bounds are, and on the table's shape.
pub inline fn Situation.first_end_question(self) -> u32 {
  // Vectors can't divide, so each ratio is found from the thresholds that it has reached.
  thirds = @total / 3
  rarity = doublings_within(@total >> 2, @more, 4) + doublings_within(thirds, @more, 4)
  gap = u32(@fewer < @more) + doublings_within(@more >> 1, @fewer, 3)
  (((min(scale(@fewer), sizes - 1) * rarities + rarity) * gaps + gap) * 2 + @parity()) * 2
}

// Returns how many of `part`, twice that, four times that and so on fit in `whole`, up to `most`.
inline fn doublings_within(whole: u32, part: u32, most: Int) -> u32 {
  u32(whole >= part)
    + u32(whole >> 1 >= part)
    + u32(whole >> 2 >= part)
    + u32((most > 3) & (whole >> 3 >= part))
}

// Returns the question of whether the count is below what chance would give. The next ones are
// whether it's farther from that than each doubling. They depend on how much chance would give,
// which is `eighths` / 8.
pub inline fn Situation.first_middle_question(self, eighths: u32) -> u32 {
  middle_question(scale(eighths), min(@fewer, small_sizes - 1), @parity())
}

inline fn middle_question(spread: u32, size: u32, parity: u32) -> u32 {
  first_middle + (1 + doublings) * ((spread * small_sizes + size) * 2 + parity)
}

// In data that occurs twice, all the counts are even.
inline fn Situation.parity(self) -> u32 { (@total | @fewer | @more) & 1 }

// Returns about twice the logarithm of a number. The numbers up to 4 are their own scales.
inline fn scale(number: u32) -> u32 {
  dropped = 30 - min(u32(number.leading_zeros()), 30)
  2 * dropped + ((number >> Int(dropped)) & 3)
}
