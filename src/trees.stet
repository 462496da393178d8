// Codes many counts at once, by the same questions as model.stet.
//
// Which question comes next depends on the last answer, so the processor would guess wrong about
// once for each count. Here vectors first lay out each count's questions as a tree, whose leaves
// lead on to the next count's root. One loop then follows the edges, with nothing to guess.
import hint
import ./choices { Channel, Choice, Choices }
import ./coder { Coder }
import ./counts { Count }
import ./lanes { Lanes }
import ./model { Table }
import ./predictor { Counter, Predictor, toss }

// This many trees fit in the nearest cache.
const batch = 64

// The nodes of a tree. From `above` on and from `below` on, four nodes find a distance.
const is_never = 0
const is_always = 1
const is_below = 2
const above = 3
const below = 7
const nodes = 16

// What a leaf says of the meetings. Around `centered`, it's their distance from the center, which
// is what chance would give. At `large`, `far_below` and `far_above`, there are more questions to
// ask than a tree holds.
const never_met = 0
const always_met = 1
const large = 2
const centered = 8
const reach = 4
const far_below = centered - reach - 1
const far_above = centered + reach

// Past this total, the center can't be worked out exactly in the 24 bits of an F32.
const largest_total = 2048

// An edge has these fields, from its lowest bit:
//
//    6 bits  the tree that it leads to
//    4 bits  the node
//    4 bits  the leaf that it passes on its way out of a tree
//    1 bit   the encoder's answer at that node
//   17 bits  the node's question, or `stop`
const node_unit = u32(batch)
const leaf_unit = node_unit * nodes
const answer_unit = leaf_unit * 16
const question_shift = 15
const question_unit = u32(1) << question_shift
const stop = u32.max_value() / question_unit * question_unit

inline fn edge(tree: u32, node: u32, question: u32, answer: Bool) -> u32 {
  (question * question_unit) | (if answer { answer_unit } else { 0 }) | (node * node_unit) | tree
}

inline fn leaf_of(edge: u32) -> u32 { edge / leaf_unit % 16 }

type Numbers = [u32; batch + lanes.width]

data Forest {
  if_yes: [u32; nodes * batch],
  if_no: [u32; nodes * batch],
  roots: Numbers,  // the edge into each tree, and then one that stops
  exits: Numbers,  // the last edge that was taken from each tree's nodes
  meetings: Numbers,
  centers: Numbers,
  middle_questions: Numbers,
}

pub type Model<C: Coder> { pub coder: C, predictor: Predictor, forest: Forest }

// Makes a model for a circle of so many bits.
pub fn Model.new<C: Coder>(take coder: C, size: Count) -> Model<C> {
  (edges, zeros) = ([u32(0); nodes * batch], [u32(0); batch + lanes.width])
  forest = Forest {
    if_yes: edges,
    if_no: edges,
    roots: zeros,
    exits: zeros,
    meetings: zeros,
    centers: zeros,
    middle_questions: zeros,
  }

  Model { coder, predictor: Predictor.new(size), forest }
}

pub Model<C: Coder> is Channel {
  inline fn pass(edit self, choice: Choice, count: Int) -> Count {
    model.code_count(edit @coder, edit @predictor, choice, count)
  }

  fn pass_all(edit self, edit choices: Choices) {
    for first in 0..choices.size by batch {
      size = min(choices.size - first, batch)
      @forest.plant(choices, first, size)
      var next = @forest.roots[0]
      loop {
        last = @forest.follow(edit @coder, edit @predictor.counters, next)
        if leaf_of(last) is not trees.large | trees.far_below | trees.far_above { break }
        tree = Int(last % batch)
        @forest.finish_tree(edit @coder, edit @predictor, tree, table_at(choices, first + tree))
        next = @forest.roots[tree + 1]
      }

      @forest.harvest(edit choices, first, size)
    }
  }

  inline fn has_run_out(self) -> Bool { @coder.has_run_out() }
}

inline fn table_at(choices: Choices, at: Int) -> Table {
  Table {
    total: choices.totals[at],
    zero_before: choices.zero_befores[at],
    zero_after: choices.zero_afters[at],
  }
}

simd fn Forest.plant(edit self, choices: Choices, first: Size, size: Size) {
  require size <= batch

  lanes.enable()

  // Going backward, each tree finds the next one's root in place.
  @roots[size.round_up(lanes.width)] = stop
  for vector in reverse 0..size.ceil_div(lanes.width) {
    at = vector * lanes.width
    (total, count) =
      (lanes.load(choices.totals, first + at), lanes.load(choices.counts, first + at))
    (before, after) =
      (lanes.load(choices.zero_befores, first + at), lanes.load(choices.zero_afters, first + at))
    var most = lanes.zeros, met = lanes.zeros, center = lanes.zeros
    var end = lanes.zeros, middle = lanes.zeros
    for k in 0..lanes.width {
      table = Table { total: total[k], zero_before: before[k], zero_after: after[k] }
      situation = table.situation()
      most[k] = situation.fewer
      end[k] = situation.first_end_question() & 0xffff

      // A decoder's counts are left over from other choices, and an encoder checks its own later.
      short = min(before[k], after[k]) -% count[k]
      met[k] = if table.rises() { most[k] -% short } else { short }

      product = min(situation.fewer, largest_total / 2) * min(situation.more, largest_total / 2)
      divisor = max(min(total[k], largest_total), 1)
      middle[k] = situation.first_middle_question(quotient(8 * product, divisor)) & 0xffff
      center[k] = max(min(quotient(product + divisor - 1, divisor), max(most[k], 1) - 1), 1)
    }

    tree = lanes.of(k => u32(at + k))
    lanes.store(edit @roots, at, lanes.of(k => if most[k] == 0 {
      stop
    } else {
      edge(tree[k], is_never, end[k], met[k] == 0)
    }))

    lanes.store(edit @meetings, at, met)
    lanes.store(edit @centers, at, center)
    lanes.store(edit @middle_questions, at, middle)
    onward = lanes.load(@roots, at + 1)

    up = @plant_side(
      at,
      above,
      tree,
      onward,
      middle,
      lanes.of(k => most[k] -% 1 -% center[k]),
      lanes.of(k => met[k] -% center[k]),
      d => centered + d,
    )
    down = @plant_side(
      at,
      below,
      tree,
      onward,
      middle,
      lanes.of(k => center[k] -% 2),
      lanes.of(k => center[k] -% 1 -% met[k]),
      d => centered - 1 - d,
    )
    @link(at, is_below, down, up)

    between = lanes.of(k => {
      near = if center[k] > 1 {
        edge(tree[k], is_below, middle[k], met[k] < center[k])
      } else {
        up[k]
      }

      if (total[k] > largest_total) & (most[k] > 2) {
        stop | (large * leaf_unit) | tree[k]
      } else {
        near
      }
    })

    always = lanes.of(k => onward[k] | (always_met * leaf_unit))
    @link(at, is_always, always, between)
    @link(
      at,
      is_never,
      lanes.of(k => onward[k] | (never_met * leaf_unit)),
      lanes.of(k => {
        if most[k] == 1 {
          always[k]
        } else {
          edge(tree[k], is_always, end[k] + 1, met[k] == most[k])
        }
      }),
    )
  }
}

inline fn quotient(dividend: u32, divisor: u32) -> u32 {
  u32((F32(i32(dividend)) / F32(i32(divisor))).to_int_clamped(0, 1 << 24))
}

// Lays out the questions about a distance on one side of the center, and returns the edge into
// them.
inline fn Forest.plant_side(
  edit self,
  at: Int,
  node: u32,
  tree: Lanes,
  onward: Lanes,
  middle: Lanes,
  farthest: Lanes,
  distance: Lanes,
  leaf: fn(u32) -> u32,
) -> Lanes {
  zero = lanes.of(k => onward[k] | (leaf(0) * leaf_unit))
  one = lanes.of(k => onward[k] | (leaf(1) * leaf_unit))
  two = lanes.of(k => onward[k] | (leaf(2) * leaf_unit))
  three = lanes.of(k => onward[k] | (leaf(3) * leaf_unit))
  far = lanes.of(k => stop | (leaf(reach) * leaf_unit) | tree[k])
  past_zero = lanes.of(k => edge(tree[k], node, middle[k] + 1, distance[k] > 0))
  past_one = lanes.of(k => edge(tree[k], node + 1, middle[k] + 2, distance[k] > 1))
  past_three = lanes.of(k => edge(tree[k], node + 2, middle[k] + 3, distance[k] > 3))
  is_two = lanes.of(k => edge(tree[k], node + 3, toss, distance[k] == 2))
  @link(at, node, lanes.of(k => if farthest[k] == 1 { one[k] } else { past_one[k] }), zero)
  @link(
    at,
    node + 1,
    lanes.of(k => if farthest[k] == 2 {
      two[k]
    } else if farthest[k] == 3 {
      is_two[k]
    } else {
      past_three[k]
    }),
    one,
  )
  @link(at, node + 2, far, is_two)
  @link(at, node + 3, two, three)
  lanes.of(k => if farthest[k] == 0 { zero[k] } else { past_zero[k] })
}

inline fn Forest.link(edit self, at: Int, node: u32, if_yes: Lanes, if_no: Lanes) {
  lanes.store(edit @if_yes, Int(node) * batch + at, if_yes)
  lanes.store(edit @if_no, Int(node) * batch + at, if_no)
}

// Asks questions until it comes to an edge that stops, and returns that edge.
simd fn Forest.follow<C: Coder>(
  edit self,
  edit coder: C,
  edit counters: [Counter],
  first: u32,
) -> u32 {
  var edge = Int(first), interval = coder.interval()
  while edge >> question_shift < counters.size {
    edit counter = counters[edge >> question_shift]
    place = edge & (leaf_unit - 1)
    (if_yes, if_no) = (Int(@if_yes[place]), Int(@if_no[place]))
    is_yes = coder.narrow(edit interval, counter.chance(), edge & answer_unit != 0)
    edge = if is_yes { if_yes } else { if_no }
    @exits[place & (batch - 1)] = u32(edge)
    counter.learn(is_yes)
    if interval.is_narrow() {
      hint.cold_path()
      interval = coder.widen(interval)
    }
  }

  coder.put_back(interval)
  u32(edge)
}

// Asks the questions that a tree had no room for, and makes the answer its center.
simd fn Forest.finish_tree<C: Coder>(
  edit self,
  edit coder: C,
  edit predictor: Predictor,
  tree: Int,
  table: Table,
) {
  situation = table.situation()
  (most, center, meetings) = (Int(situation.fewer), Int(@centers[tree]), Int(@meetings[tree]))
  question = Int(@middle_questions[tree]) + reach
  leaf = leaf_of(@exits[tree])
  coded = if leaf == large {
    model.code_between(edit coder, edit predictor, situation, most, meetings)
  } else if leaf == far_below {
    center
      - 1
      - model.code_distance(
        edit coder,
        edit predictor,
        question,
        reach,
        center - 2,
        center - 1 - meetings,
      )
  } else {
    center + model.code_distance(
      edit coder,
      edit predictor,
      question,
      reach,
      most - 1 - center,
      meetings - center,
    )
  }

  @centers[tree] = u32(coded)
  @exits[tree] = centered * leaf_unit
}

// Turns the leaves that were reached into counts.
simd fn Forest.harvest(self, edit choices: Choices, first: Size, size: Size) {
  lanes.enable()
  for at in 0..size by lanes.width {
    total = lanes.load(choices.totals, first + at)
    (before, after) =
      (lanes.load(choices.zero_befores, first + at), lanes.load(choices.zero_afters, first + at))
    (exit, center) = (lanes.load(@exits, at), lanes.load(@centers, at))
    lanes.store(edit choices.counts, first + at, lanes.of(k => {
      table = Table { total: total[k], zero_before: before[k], zero_after: after[k] }
      (most, leaf) = (table.situation().fewer, leaf_of(exit[k]))
      between = center[k] +% leaf -% centered
      met = if (leaf == never_met) | (most == 0) {
        0
      } else if leaf == always_met {
        most
      } else {
        between
      }

      // The subtraction is a check that the count lies within its bounds.
      missed = most - met
      min(before[k], after[k]) - (if table.rises() { missed } else { met })
    }))
  }
}
