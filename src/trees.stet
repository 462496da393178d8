// Codes many counts at once, by the same questions as model.stet.
//
// Which question comes next depends on the last answer, so the processor would guess wrong about
// once for each count. Here vectors first lay out each count's questions as a tree, whose leaves
// lead on to the next count's root. One loop then follows the edges, with nothing to guess.
import masks { Lane16 }
import ./choices { Channel, Choice, Choices }
import ./coder { Coder }
import ./counts { Count }
import ./lanes { Lanes }
import ./model { Tables }
import ./predictor { Counter, Predictor, Situation, toss }

// This many trees fit in the nearest cache.
const batch = 64

// The nodes of a tree. From `above` on and from `below` on, four nodes find a distance.
const is_never = 0
const is_always = 1
const is_below = 2
const above = 3
const below = 7
const nodes = 16

// What a leaf says of the meetings. Around `centered`, it's their distance from the center, which
// is what chance would give. At `large`, `far_below` and `far_above`, there are more questions to
// ask than a tree holds.
const never_met = 0
const always_met = 1
const large = 2
const centered = 8
const reach = 4
const far_below = centered - reach - 1
const far_above = centered + reach

// On the way to a far leaf, a tree has asked about this many doublings.
const asked = 3

// Past this total, the center can't be worked out exactly in the 24 bits of an F32.
const largest_total = 2048

// An edge has these fields, from its lowest bit:
//
//    6 bits  the tree that it leads to
//    4 bits  the node
//    4 bits  the leaf that it passes on its way out of a tree
//    1 bit   the encoder's answer at that node
//   17 bits  the node's question, or `stop`
const node_unit = u32(batch)
const leaf_unit = node_unit * nodes
const answer_unit = leaf_unit * 16
const question_shift = 15
const question_unit = u32(1) << question_shift
const stop = u32.max_value() / question_unit * question_unit

inline fn edge(tree: u32, node: u32, question: u32, answer: Bool) -> u32 {
  (question * question_unit) | (if answer { answer_unit } else { 0 }) | (node * node_unit) | tree
}

inline fn leaf_of(edge: u32) -> u32 { edge / leaf_unit % 16 }

type Numbers = [u32; batch + lanes.width]

data Forest {
  if_yes: [u32; nodes * batch],
  if_no: [u32; nodes * batch],
  roots: Numbers,  // the edge into each tree, and then one that stops
  exits: Numbers,  // the last edge that was taken from each tree's nodes
  meetings: Numbers,
  centers: Numbers,
  middle_questions: Numbers,
}

pub type Model<C: Coder> { pub coder: C, predictor: Predictor, forest: Forest }

pub fn Model.new<C: Coder>(take coder: C) -> Model<C> {
  (edges, zeros) = ([u32(0); nodes * batch], [u32(0); batch + lanes.width])
  forest = Forest {
    if_yes: edges,
    if_no: edges,
    roots: zeros,
    exits: zeros,
    meetings: zeros,
    centers: zeros,
    middle_questions: zeros,
  }

  Model { coder, predictor: Predictor.new(), forest }
}

pub Model<C: Coder> is Channel {
  inline fn pass(edit self, choice: Choice, count: Count) -> Count {
    model.code_count(edit @coder, edit @predictor, choice, count)
  }

  fn pass_all(edit self, edit choices: Choices) {
    @predictor.make_room(choices.rows)
    for first in 0..choices.size by batch {
      size = min(choices.size - first, batch)
      @forest.plant(choices, first, size)
      var next = @forest.roots[0]
      loop {
        last = @forest.follow(edit @coder, edit @predictor.all_counters(), next)
        if leaf_of(last) is not trees.large | trees.far_below | trees.far_above { break }
        tree = Int(last % batch)
        @forest.finish_tree(
          edit @coder,
          edit @predictor,
          tree,
          model.situation_of(choices.margins(first + tree)),
        )
        next = @forest.roots[tree + 1]
      }

      @forest.harvest(edit choices, first, size)
    }
  }

  inline fn has_run_out(self) -> Bool { @coder.has_run_out() }
}

// Sixteen choices, from `at` on.
inline fn tables_at(choices: Choices, at: Int) -> Tables {
  Tables.of(
    lanes.load(choices.totals, at),
    lanes.load(choices.zero_befores, at),
    lanes.load(choices.zero_afters, at),
  )
}

simd fn Forest.plant(edit self, choices: Choices, first: Size, size: Size) {
  require size <= batch

  lanes.enable()

  // Going backward, each tree finds the next one's root in place.
  @roots[size.round_up(lanes.width)] = stop
  for vector in reverse 0..size.ceil_div(lanes.width) {
    at = vector * lanes.width
    tables = tables_at(choices, first + at)
    (most, tree) = (tables.fewer, lanes.of(k => u32(at + k)))
    met = if choices.has_counts {
      tables.meetings(lanes.load(choices.counts, first + at))
    } else {
      lanes.zeros
    }

    end = lanes.of(k => tables.first_end_question(k))
    lanes.store(edit @meetings, at, met)
    lanes.store(edit @roots, at, lanes.of(k => if most[k] == 0 {
      stop
    } else {
      edge(tree[k], is_never, end[k], met[k] == 0)
    }))

    onward = lanes.load(@roots, at + 1)
    between = @plant_between(at, tables, met, onward)
    always = lanes.of(k => onward[k] | (always_met * leaf_unit))
    @link(at, is_always, always, between)
    @link(
      at,
      is_never,
      lanes.of(k => onward[k] | (never_met * leaf_unit)),
      lanes.of(k => {
        if most[k] == 1 {
          always[k]
        } else {
          edge(tree[k], is_always, end[k] + 1, met[k] == most[k])
        }
      }),
    )
  }
}

// Returns a number as it is if it's from a table that a tree can hold. A larger table's lanes never
// get as far as the nodes that use the result.
inline fn small(number: u32) -> i32 { i32(min(number, largest_total)) }

// Lays out the questions for meetings that are neither 0 nor the most, and returns the edge into
// them.
inline fn Forest.plant_between(
  edit self,
  at: Int,
  tables: Tables,
  met: Lanes,
  onward: Lanes,
) -> Lanes {
  tree = lanes.of(k => u32(at + k))
  product = lanes.of(k => u32(small(tables.fewer[k]) * small(tables.more[k])))
  total = lanes.of(k => u32(max(small(tables.total[k]), 1)))
  question = lanes.of(k => tables.first_middle_question(k, quotient(8 * product[k], total[k])))
  center = lanes.of(
    k => u32(
      max(min(small(quotient(product[k] + total[k] - 1, total[k])), small(tables.fewer[k]) - 1), 1)
    )
  )
  lanes.store(edit @centers, at, center)
  lanes.store(edit @middle_questions, at, question)

  up = @plant_side(
    at,
    above,
    onward,
    question,
    k => small(tables.fewer[k]) - 1 - small(center[k]),
    k => small(met[k]) - small(center[k]),
    distance => centered + distance,
  )
  down = @plant_side(
    at,
    below,
    onward,
    question,
    k => small(center[k]) - 2,
    k => small(center[k]) - 1 - small(met[k]),
    distance => centered - 1 - distance,
  )
  @link(at, is_below, down, up)
  lanes.of(k => {
    near = if center[k] > 1 {
      edge(tree[k], is_below, question[k], met[k] < center[k])
    } else {
      up[k]
    }

    is_large = (tables.total[k] > largest_total) & (tables.fewer[k] > 2)
    if is_large { stop | (large * leaf_unit) | tree[k] } else { near }
  })
}

inline fn quotient(dividend: u32, divisor: u32) -> u32 {
  u32((F32(i32(dividend)) / F32(i32(divisor))).to_int_clamped(0, 1 << 24))
}

// Lays out the questions about a distance on one side of the center, and returns the edge into
// them.
inline fn Forest.plant_side(
  edit self,
  at: Int,
  node: u32,
  onward: Lanes,
  question: Lanes,
  farthest: fn(Lane16) -> i32,
  distance: fn(Lane16) -> i32,
  leaf: fn(u32) -> u32,
) -> Lanes {
  tree = lanes.of(k => u32(at + k))
  zero = lanes.of(k => onward[k] | (leaf(0) * leaf_unit))
  one = lanes.of(k => onward[k] | (leaf(1) * leaf_unit))
  two = lanes.of(k => onward[k] | (leaf(2) * leaf_unit))
  three = lanes.of(k => onward[k] | (leaf(3) * leaf_unit))
  far = lanes.of(k => stop | (leaf(reach) * leaf_unit) | tree[k])
  past_zero = lanes.of(k => edge(tree[k], node, question[k] + 1, distance(k) > 0))
  past_one = lanes.of(k => edge(tree[k], node + 1, question[k] + 2, distance(k) > 1))
  past_three = lanes.of(k => edge(tree[k], node + 2, question[k] + 3, distance(k) > 3))
  is_two = lanes.of(k => edge(tree[k], node + 3, toss, distance(k) == 2))
  @link(at, node, lanes.of(k => if farthest(k) == 1 { one[k] } else { past_one[k] }), zero)
  @link(
    at,
    node + 1,
    lanes.of(k => if farthest(k) == 2 {
      two[k]
    } else if farthest(k) == 3 {
      is_two[k]
    } else {
      past_three[k]
    }),
    one,
  )
  @link(at, node + 2, far, is_two)
  @link(at, node + 3, two, three)
  lanes.of(k => if farthest(k) == 0 { zero[k] } else { past_zero[k] })
}

inline fn Forest.link(edit self, at: Int, node: u32, if_yes: Lanes, if_no: Lanes) {
  lanes.store(edit @if_yes, Int(node) * batch + at, if_yes)
  lanes.store(edit @if_no, Int(node) * batch + at, if_no)
}

// Asks questions until it comes to an edge that stops, and returns that edge.
simd fn Forest.follow<C: Coder>(
  edit self,
  edit coder: C,
  edit counters: [Counter],
  first: u32,
) -> u32 {
  var edge = Int(first), interval = coder.interval()
  while edge >> question_shift < counters.size {
    edit counter = counters[edge >> question_shift]
    place = edge & (leaf_unit - 1)
    (if_yes, if_no) = (Int(@if_yes[place]), Int(@if_no[place]))
    is_yes = coder.narrow(edit interval, counter.chance(), edge & answer_unit != 0)
    edge = if is_yes { if_yes } else { if_no }
    @exits[place & (batch - 1)] = u32(edge)
    counter.learn(is_yes)
    if interval.is_narrow() { interval = coder.widen(interval) }
  }

  coder.put_back(interval)
  u32(edge)
}

// Asks the questions that a tree had no room for, and makes the answer its center.
simd fn Forest.finish_tree<C: Coder>(
  edit self,
  edit coder: C,
  edit predictor: Predictor,
  tree: Int,
  situation: Situation,
) {
  (most, center, meetings) = (Int(situation.fewer), Int(@centers[tree]), Int(@meetings[tree]))
  question = @middle_questions[tree]
  leaf = leaf_of(@exits[tree])
  coded = if leaf == large {
    model.code_between(edit coder, edit predictor, situation, meetings)
  } else if leaf == far_below {
    center
      - 1
      - model.code_distance(
        edit coder,
        edit predictor,
        question,
        asked,
        center - 2,
        center - 1 - meetings,
      )
  } else {
    center + model.code_distance(
      edit coder,
      edit predictor,
      question,
      asked,
      most - 1 - center,
      meetings - center,
    )
  }

  @centers[tree] = u32(coded)
  @exits[tree] = centered * leaf_unit
}

// Turns the leaves that were reached into counts.
simd fn Forest.harvest(self, edit choices: Choices, first: Size, size: Size) {
  lanes.enable()
  for at in 0..size by lanes.width {
    tables = tables_at(choices, first + at)
    exit = lanes.load(@exits, at)
    leaf = lanes.of(k => if tables.fewer[k] == 0 { never_met } else { leaf_of(exit[k]) })
    past_center = lanes.add(lanes.load(@centers, at), leaf)
    met = lanes.of(k => {
      between = max(past_center[k], centered) - centered
      if leaf[k] == never_met {
        0
      } else if leaf[k] == always_met {
        tables.fewer[k]
      } else {
        between
      }
    })

    (counts, given) = (tables.counts(met), lanes.load(choices.counts, first + at))
    if choices.has_counts and lanes.select(k => counts[k] != given[k]) != 0 {
      panic("a count isn't the one that was coded")
    }

    lanes.store(edit choices.counts, first + at, counts)
  }
}
