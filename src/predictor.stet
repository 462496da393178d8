// Learns how often each of the model's questions is answered yes, in each kind of situation.
//
// Any change to the numbers here changes the compressed format.
must not panic

import ./coder { Chance, Coder, ask }
import ./counts { Count }

// What both sides know of a pattern w before its count is coded. On each side of w, one bit is the
// rarer. `fewer` and `more` are how often those two bits occur there.
pub data Situation { total: Count, fewer: Count, more: Count } where 1 <= fewer <= more <= total / 2

// A distance is below 2^30, so it takes at most this many doublings to reach.
pub type Doubling = Int where 0 <= it < doublings

pub const doublings = 30

// How many values each feature of a situation can take.
const sizes = 13
const rarities = 9
const gaps = 5
const spreads = 63
const small_sizes = 9

// A *question* is the number of its counter, which is different in each kind of situation.
const end_questions = sizes * rarities * gaps * 2 * 2

// The question whose two answers are always as likely as each other.
pub const toss = end_questions
const first_middle = toss + 1

pub const all_questions = first_middle + (1 + doublings) * spreads * small_sizes * 2

// A counter is the average of its answers, until it has seen this many. Then old ones fade.
const memory = 400

// How many answers a counter has seen. The toss's counter is `frozen`, and learns nothing.
type Age = u16 where it <= frozen
const frozen = memory + 1

// `rate` is the weight of a counter's next answer, out of 2^16.
data Stage { rate: u16, next: Age }

const stages: [Stage; frozen + 1] = make_stages()

fn make_stages() -> [Stage; frozen + 1] {
  var all = [Stage { rate: 0, next: frozen }; frozen + 1]
  for age in 0..=memory {
    all[age] = Stage { rate: u16((2 << 16) / (2 * age + 3)), next: u16(min(age + 1, memory)) }
  }

  all
}

// `exact` is out of 2^32, so that small steps aren't lost when an answer is all but certain.
// `rounded` is the same for the coder, which would otherwise wait for it to be worked out.
pub type Counter { exact: u32 = 1 << 31, rounded: Rounded = 1 << 15, age: Age = 0 }

type Rounded = u16 where it >= 1

pub inline fn Counter.chance(self) -> Chance { @rounded }

pub inline fn Counter.learn(edit self, is_yes: Bool) {
  (before, stage) = (Int(@exact), stages[Int(@age)])
  target = if is_yes { Int(u32.max_value()) } else { 0 }
  exact = u32(before + (((target - before) * Int(stage.rate)) >> 16))
  self = Counter { exact, rounded: u16(max(exact >> 16, 1)), age: stage.next }
}

// It only has the counters that a pattern with up to `room` occurrences can need, since making them
// all would take longer than coding a small block does.
pub type Predictor { pub readonly counters: List<Counter>, pub readonly room: Count }
  claim @counters.size == questions_for(@room)

pub fn Predictor.new() -> Predictor {
  var counters = List.filled(questions_for(0), Counter {})
  counters[toss].age = frozen
  Predictor { counters, room: 0 }
}

pub inline fn Predictor.make_room(edit self, total: Count) {
  claim @room == max(old @room, total)

  if total > @room { @grow(total) }
}

fn Predictor.grow(edit self, total: Count) {
  proved require total > @room
  claim @room == total

  proof scale_rises(u32(2 * @room), u32(2 * total))
  @counters.grow_to(questions_for(total), Counter {})
  @room = total
}

pub inline fn questions_for(total: Count) -> Size {
  claim toss < result <= all_questions

  middle_question(scale(u32(2 * total)) + 1, 0, 0)
}

// A hot loop can update the counters itself.
pub inline fn Predictor.all_counters(self) -> edit [Counter] { @counters[..] }

// Writes or reads the answer to a question, and learns from it.
pub inline fn Predictor.ask<C: Coder>(
  edit self,
  edit coder: C,
  question: Int,
  answer: Bool,
) -> Bool {
  proved require 0 <= question < @counters.size
  claim @room == old @room
  claim if C.is_encoder() { result == answer }

  edit counter = @counters[question]
  is_yes = ask(edit coder, counter.chance(), answer)
  counter.learn(is_yes)
  is_yes
}

// Returns the question of whether the rare bits never meet. The next is whether they always do.
// That depends on how wide the bounds are, and on the table's shape.
// It takes a situation's numbers, so that a vector can also have lanes with none.
pub inline fn first_end_question(total: u32, fewer: u32, more: u32) -> u32 {
  claim result + 1 < toss

  // Vectors can't divide, so each ratio is found from the thresholds that it has reached.
  thirds = total / 3
  rarity = doublings_within(total >> 2, more, 4) + doublings_within(thirds, more, 4)
  gap = u32(fewer < more) + doublings_within(more >> 1, fewer, 3)
  kind = (min(scale(fewer), sizes - 1) * rarities + rarity) * gaps + gap
  (kind * 2 + parity(total, fewer, more)) * 2
}

// Returns how many of `part`, twice that, four times that and so on fit in `whole`, up to `most`.
inline fn doublings_within(whole: u32, part: u32, most: Int) -> u32 {
  u32(whole >= part)
    + u32(whole >> 1 >= part)
    + u32(whole >> 2 >= part)
    + u32((most > 3) & (whole >> 3 >= part))
}

// Returns the question of whether the count is below what chance would give. The next ones are
// whether it's farther from that than each doubling. They depend on how much chance would give,
// which is `eighths` / 8.
pub inline fn first_middle_question(total: u32, fewer: u32, more: u32, eighths: u32) -> u32 {
  claim result + doublings < 1 << 16
  claim every room: Count {
    if eighths <= 2 * room { result + doublings < questions_for(room) }
  }

  prove every room: Count {
    if eighths <= 2 * room { scale(eighths) <= scale(u32(2 * room)) }
  }

  middle_question(scale(eighths), min(fewer, small_sizes - 1), parity(total, fewer, more))
}

inline fn middle_question(spread: u32, size: u32, parity: u32) -> u32 {
  require spread <= 64, size < small_sizes, parity <= 1

  first_middle + (1 + doublings) * ((spread * small_sizes + size) * 2 + parity)
}

// In data that occurs twice, all the counts are even.
inline fn parity(total: u32, fewer: u32, more: u32) -> u32 { (total | fewer | more) & 1 }

// Returns about twice the logarithm of a number. The numbers up to 4 are their own scales.
inline fn scale(number: u32) -> u32 {
  claim result <= 63 and (number > 1 << 31 or result < spreads)

  dropped = 30 - min(u32(number.leading_zeros()), 30)
  2 * dropped + ((number >> Int(dropped)) & 3)
}

proof fn scale_rises(smaller: u32, larger: u32) {
  require smaller <= larger
  claim scale(smaller) <= scale(larger) by bits
}
