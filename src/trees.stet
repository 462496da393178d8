// Codes many counts at once, by the same questions as model.stet.
//
// Which question comes next depends on the last answer, so the processor would guess wrong about
// once for each count. Here vectors first lay out each count's questions as a tree, whose leaves
// lead on to the next count's root. One loop then follows the edges, with nothing to guess.
part proofs/trees

import masks { Lane16 }
import ./choices { Channel, Choice, Choices }
import ./coder { Coder }
import ./counts { Count }
import ./lanes { Lanes }
import ./model { Tables }
import ./predictor { Counter, Predictor, Situation, all_questions, doublings, questions_for, toss }

// This many trees fit in the nearest cache.
const batch = 64

// The nodes of a tree. From `above` on and from `below` on, four nodes find a distance.
const is_never = 0
const is_always = 1
const is_below = 2
const above = 3
const below = 7
const nodes = 16

// What a leaf says of the meetings. Around `centered`, it's their distance from the center, which
// is what chance would give. At `large`, `far_below` and `far_above`, there are more questions to
// ask than a tree holds.
const never_met = 0
const always_met = 1
const large = 2
const centered = 8
const reach = 4
const far_below = centered - reach - 1
const far_above = centered + reach

// On the way to a far leaf, a tree has asked about this many doublings.
const asked = 3

// Past this total, the center can't be worked out exactly in the 24 bits of an F32.
const largest_total = 2048

// An edge has these fields, from its lowest bit:
//
//    6 bits  the tree that it leads to
//    4 bits  the node
//    4 bits  the leaf that it passes on its way out of a tree
//    1 bit   the encoder's answer at that node
//   17 bits  the node's question, or `stop`
const node_unit = u32(batch)
const leaf_unit = node_unit * nodes
const answer_unit = leaf_unit * 16
const question_shift = 15
const question_unit = u32(1) << question_shift
const stop = u32.max_value() / question_unit

type Edge = u32

inline fn edge(tree: u32, node: u32, question: u32, answer: Bool) -> Edge {
  proved require tree < batch, node < nodes, question <= stop
  claim fields_of(result) == Fields { tree, node, leaf: 0, answer, question } by bits

  (question * question_unit) | (if answer { answer_unit } else { 0 }) | (node * node_unit) | tree
}

// Returns an edge that passes a leaf on its way to where another leads.
inline fn by_way_of(leaf: u32, onward: Edge) -> Edge {
  proved require leaf < 16, fields_of(onward).leaf == 0
  claim fields_of(result) == Fields { ..fields_of(onward), leaf } by bits

  onward | (leaf * leaf_unit)
}

// Returns an edge that stops in a tree, at a leaf that has more questions.
inline fn pause(tree: u32, leaf: u32) -> Edge { by_way_of(leaf, edge(tree, 0, stop, false)) }

inline fn leaf_of(edge: Edge) -> u32 {
  claim result == fields_of(edge).leaf

  edge / leaf_unit % 16
}

inline fn is_pause(leaf: u32) -> Bool {
  (leaf == large) | (leaf == far_below) | (leaf == far_above)
}

type Numbers = [u32; batch + lanes.width]

// The edges from each node of each tree.
data Branches { if_yes: [Edge; nodes * batch], if_no: [Edge; nodes * batch] }

data Forest {
  size: Size = 0,
  branches: Branches,
  roots: Numbers,  // the edge into each tree, and then one that stops
  mosts: Numbers,
  meetings: Numbers,  // the encoder's
  centers: Numbers,   // A large table has 0.
  middle_questions: Numbers,
}

// `edges` has the last edge that was taken from each tree's nodes. If that was a pause, `meetings`
// has the answer to the rest of its questions.
data Exits { edges: Numbers, meetings: Numbers }

pub type Model<C: Coder> { pub coder: C, predictor: Predictor, forest: Forest, exits: Exits }

pub fn Model.new<C: Coder>(take coder: C) -> Model<C> {
  (edges, zeros) = ([u32(0); nodes * batch], [u32(0); batch + lanes.width])
  forest = Forest {
    branches: Branches { if_yes: edges, if_no: edges },
    roots: zeros,
    mosts: zeros,
    meetings: zeros,
    centers: zeros,
    middle_questions: zeros,
  }

  Model {
    coder,
    predictor: Predictor.new(),
    forest,
    exits: Exits { edges: zeros, meetings: zeros },
  }
}

pub Model<C: Coder> is Channel {
  spec fn is_encoder() -> Bool { C.is_encoder() }

  inline fn pass(edit self, choice: Choice, count: Count) -> Count {
    claim never panics

    model.code_count(edit @coder, edit @predictor, choice, count)
  }

  fn pass_all(edit self, edit choices: Choices) -> Bool {
    spec is_true = C.is_encoder() and are_true(old choices)

    claim never panics

    // Whatever the stream holds, each count is one that the shorter patterns allow.
    claim every at in 0..choices.size { choices.allows(at, choices.counts[at]) }

    // The encoder's answers lead to the counts that it was given.
    claim if is_true { result }

    @predictor.make_room(choices.rows)
    var is_kept = true, first: Size = 0
    while first < choices.size {
      invariant choices.are_same(old choices) and @predictor.room >= choices.rows
      invariant every at in 0..choices.size {
        if at >= first or (is_kept and choices.has_counts) {
          choices.counts[at] == (old choices).counts[at]
        }
      }

      @forest.plant(choices, first, proof_only(@predictor.counters.size))
      @forest.go_through(
        edit @exits,
        edit @coder,
        edit @predictor,
        choices,
        first,
        proof_only(is_true),
      )
      is_kept &= @forest.harvest(@exits, edit choices, first, proof_only(is_true))
      first += @forest.size
    }

    is_kept or not choices.has_counts
  }

  inline fn has_run_out(self) -> Bool { @coder.has_run_out() }
}

// Lays out the trees of a batch of choices, from `first` on.
simd fn Forest.plant(edit self, choices: Choices, first: Size, questions: ProofOnly<Int>) {
  require first < choices.size
  proved require questions_for(choices.rows) <= questions <= all_questions
  claim @size == min(choices.size - first, batch)
  claim @is_planted(questions) and @is_for(choices, first)

  lanes.enable()
  @size = min(choices.size - first, batch)

  // Going backward, each tree finds the next one's root in place.
  vectors = @size.ceil_div(lanes.width)
  @roots[vectors * lanes.width] = edge(0, 0, stop, false)
  for vector in reverse 0..vectors {
    @plant_vector(vector * lanes.width, choices, first, questions)
  }
}

inline fn Forest.plant_vector(
  edit self,
  at: Size,
  choices: Choices,
  first: Size,
  questions: ProofOnly<Int>,
) {
  require at < @size, at <= batch - lanes.width, @size == min(choices.size - first, batch)
  proved require questions_for(choices.rows) <= questions <= all_questions
  proved require @has_root(at + lanes.width, questions)
  proved require every t in at + lanes.width..@size {
    @has_tree(t, questions) and @has_table(t, choices, first)
  }

  claim @size == old @size and @has_root(at, questions)
  claim every t in at..@size { @has_tree(t, questions) and @has_table(t, choices, first) }

  tables = Tables.at(choices, first + at)
  (most, number) = (tables.fewer, lanes.of(k => u32(at + k)))
  met = if choices.has_counts {
    tables.meetings(lanes.load(choices.counts, first + at))
  } else {
    lanes.zeros
  }

  end = lanes.of(k => tables.first_end_question(k))
  (center, question) = middles(tables, proof_only(choices.rows))
  lanes.store(edit @mosts, at, most)
  lanes.store(edit @meetings, at, met)
  lanes.store(edit @centers, at, center)
  lanes.store(edit @middle_questions, at, question)
  lanes.store(edit @roots, at, lanes.of(k => if most[k] == 0 {
    edge(0, 0, stop, false)
  } else {
    edge(number[k], is_never, end[k], met[k] == 0)
  }))

  prove every t in at..at + lanes.width + 1 { @has_root(t, questions) }
  grove = Grove { at, number, most, met, center, question, onward: lanes.load(@roots, at + 1) }
  prove every k in 0..lanes.width { grove.tree(k, questions) == @tree(at + k, questions) }
  @branches.plant(grove, end, questions)
  prove every t in at + lanes.width..@size { @has_tree(t, questions) }
}

// Returns a number as it is if it's from a table that a tree can hold. A larger table's lanes never
// get as far as the nodes that use the result.
inline fn small(number: u32) -> i32 { i32(min(number, largest_total)) }

// Returns each table's center, and its first question about the meetings around that.
inline fn middles(tables: Tables, rows: ProofOnly<Count>) -> (Lanes, Lanes) {
  proved require every k in 0..lanes.width {
    tables.fewer[k] == 0
      or tables.fewer[k] <= tables.more[k] <= tables.total[k] / 2 and tables.total[k] <= rows
  }

  claim every k in 0..lanes.width {
    result.1[k] + doublings < 1 << 16
      and if tables.fewer[k] > 0 {
        is_center(result.0[k], tables.fewer[k])
          and (result.0[k] == 0 or result.1[k] + doublings < questions_for(rows))
      }
  }

  product = lanes.of(k => u32(small(tables.fewer[k]) * small(tables.more[k])))
  total = lanes.of(k => u32(max(small(tables.total[k]), 1)))
  eighths = lanes.of(k => quotient(8 * product[k], total[k]))
  prove every k in 0..lanes.width {
    if tables.fewer[k] > 0 and (tables.total[k] <= largest_total or tables.fewer[k] <= 2) {
      eighths[k] <= 2 * total[k]
    }
  }

  center = lanes.of(k => {
    by_chance = small(quotient(product[k] + total[k] - 1, total[k]))
    is_large = (tables.total[k] > largest_total) & (tables.fewer[k] > 2)
    if is_large { 0 } else { u32(max(min(by_chance, small(tables.fewer[k]) - 1), 1)) }
  })

  (center, lanes.of(k => tables.first_middle_question(k, eighths[k])))
}

inline fn quotient(dividend: u32, divisor: u32) -> u32 {
  require dividend <= 1 << 25, 1 <= divisor <= largest_total
  claim if dividend <= 2 * divisor * divisor { result <= 2 * divisor }

  u32((F32(i32(dividend)) / F32(i32(divisor))).to_int_clamped(0, 1 << 24))
}

// Sixteen trees from `at` on, and the edge from each to the next one's root.
data Grove {
  at: Size,
  number: Lanes,
  most: Lanes,
  met: Lanes,
  center: Lanes,
  question: Lanes,
  onward: Lanes,
}

inline fn Branches.plant(edit self, grove: Grove, end: Lanes, questions: ProofOnly<Int>) {
  proved require grove.is_ready(questions)
  proved require every question in end { question + 1 < toss }
  claim every node in 0..below + 4 { @are_sound(grove, node, questions) }
  claim @keep(old self, grove.at, 0, nodes)

  Grove { number, most, met, center, question, onward, .. } = grove
  up = @plant_side(grove, above, questions)
  down = @plant_side(grove, below, questions)
  @link(grove, is_below, down, up, questions)
  between = lanes.of(k => {
    near = if center[k] > 1 {
      edge(number[k], is_below, question[k], met[k] < center[k])
    } else {
      up[k]
    }

    if center[k] == 0 { pause(number[k], large) } else { near }
  })

  always = lanes.of(k => by_way_of(always_met, onward[k]))
  @link(grove, is_always, always, between, questions)
  not_never = lanes.of(k => {
    if most[k] == 1 { always[k] } else { edge(number[k], is_always, end[k] + 1, met[k] == most[k]) }
  })

  @link(grove, is_never, onward, not_never, questions)
}

// Lays out the questions about a distance on one side of the center, and returns the edge into
// them. `side` is `above` or `below`.
inline fn Branches.plant_side(
  edit self,
  grove: Grove,
  side: u32,
  questions: ProofOnly<Int>,
) -> Lanes {
  proved require grove.is_ready(questions), side == above or side == below
  claim every node in Int(side)..side + 4 { @are_sound(grove, node, questions) }
  claim @keep(old self, grove.at, side, side + 4)
  claim every k in 0..lanes.width { grove.tree(k, questions).enters(side, fields_of(result[k])) }

  Grove { number, question, onward, .. } = grove
  zero = lanes.of(k => by_way_of(leaf_at(side, 0), onward[k]))
  one = lanes.of(k => by_way_of(leaf_at(side, 1), onward[k]))
  two = lanes.of(k => by_way_of(leaf_at(side, 2), onward[k]))
  three = lanes.of(k => by_way_of(leaf_at(side, 3), onward[k]))
  far = lanes.of(k => pause(number[k], leaf_at(side, reach)))
  past_zero = lanes.of(k => edge(number[k], side, question[k] + 1, grove.distance(k, side) > 0))
  past_one = lanes.of(k => edge(number[k], side + 1, question[k] + 2, grove.distance(k, side) > 1))
  past_three =
    lanes.of(k => edge(number[k], side + 2, question[k] + 3, grove.distance(k, side) > 3))
  is_two = lanes.of(k => edge(number[k], side + 3, toss, grove.distance(k, side) == 2))
  not_zero = lanes.of(k => if grove.farthest(k, side) == 1 { one[k] } else { past_one[k] })
  @link(grove, side, not_zero, zero, questions)
  not_one = lanes.of(k => if grove.farthest(k, side) == 2 {
    two[k]
  } else if grove.farthest(k, side) == 3 {
    is_two[k]
  } else {
    past_three[k]
  })

  @link(grove, side + 1, not_one, one, questions)
  @link(grove, side + 2, far, is_two, questions)
  @link(grove, side + 3, two, three, questions)
  lanes.of(k => if grove.farthest(k, side) == 0 { zero[k] } else { past_zero[k] })
}

inline fn leaf_at(side: u32, distance: u32) -> u32 {
  require distance <= reach

  if side == above { centered + distance } else { centered - 1 - distance }
}

inline fn Grove.distance(self, k: Lane16, side: u32) -> i32 {
  (met, center) = (small(@met[k]), small(@center[k]))
  if side == above { met - center } else { center - 1 - met }
}

inline fn Grove.farthest(self, k: Lane16, side: u32) -> i32 {
  (most, center) = (small(@most[k]), small(@center[k]))
  if side == above { most - 1 - center } else { center - 2 }
}

inline fn Branches.link(
  edit self,
  grove: Grove,
  node: u32,
  if_yes: Lanes,
  if_no: Lanes,
  questions: ProofOnly<Int>,
) {
  proved require grove.at <= batch - lanes.width, node < nodes
  proved require every k in 0..lanes.width {
    grove.tree(k, questions).is_sound(node, fields_of(if_yes[k]), fields_of(if_no[k]))
  }

  claim @are_sound(grove, node, questions) and @keep(old self, grove.at, node, node + 1)

  lanes.store(edit @if_yes, Int(node) * batch + grove.at, if_yes)
  lanes.store(edit @if_no, Int(node) * batch + grove.at, if_no)
}

// Asks all the questions of all the trees.
inline fn Forest.go_through<C: Coder>(
  self,
  edit exits: Exits,
  edit coder: C,
  edit predictor: Predictor,
  choices: Choices,
  first: Size,
  is_true: ProofOnly<Bool>,
) {
  proved require @is_planted(predictor.counters.size), @is_for(choices, first)
  proved require choices.rows <= predictor.room
  proved require if is_true { C.is_encoder() and @has_true_meetings() }
  claim every t in 0..@size { @is_settled(t, exits, is_true) }
  claim predictor.room == old predictor.room

  var next = @roots[0]
  loop {
    // The trees before this edge have been settled.
    invariant @has_come_to(fields_of(next), exits, predictor.counters.size, is_true)
    decreases @edges_after(fields_of(next))

    last = @follow(edit exits, edit coder, edit predictor.all_counters(), next, is_true)
    if not is_pause(leaf_of(last)) { return }
    tree = Int(last % batch)
    prove tree == fields_of(last).tree
    situation = model.situation_of(choices.margins(first + tree))
    exits.meetings[tree] =
      u32(@finish_tree(edit coder, edit predictor, tree, leaf_of(last), situation))
    next = @roots[tree + 1]
  }
}

// Asks questions until it comes to an edge that stops, and returns that edge.
simd fn Forest.follow<C: Coder>(
  self,
  edit exits: Exits,
  edit coder: C,
  edit counters: [Counter],
  first: Edge,
  is_true: ProofOnly<Bool>,
) -> Edge {
  proved require @is_planted(counters.size), if is_true { C.is_encoder() and @has_true_meetings() }
  proved require @has_come_to(fields_of(first), exits, counters.size, is_true)
  claim @has_come_to(fields_of(result), exits, counters.size, is_true)
  claim fields_of(result).question == stop
  claim @edges_after(fields_of(result)) <= @edges_after(fields_of(first))

  var edge = Int(first), interval = coder.interval()
  while edge >> question_shift < counters.size {
    invariant @has_come_to(fields_of(edge), exits, counters.size, is_true)
    decreases @edges_after(fields_of(edge))

    spec (from, before) = (fields_of(edge), exits)
    edit counter = counters[edge >> question_shift]
    place = edge & (leaf_unit - 1)
    (if_yes, if_no) = (Int(@branches.if_yes[place]), Int(@branches.if_no[place]))
    is_yes = coder.narrow(edit interval, counter.chance(), edge & answer_unit != 0)
    edge = if is_yes { if_yes } else { if_no }
    exits.edges[place & (batch - 1)] = u32(edge)
    proof step_is_sound(self, from, is_yes, before, exits, counters.size, is_true)
    counter.learn(is_yes)
    if interval.is_narrow() { interval = coder.widen(interval) }
  }

  coder.put_back(interval)
  u32(edge)
}

// Asks the questions that a tree had no room for, and returns the meetings.
simd fn Forest.finish_tree<C: Coder>(
  self,
  edit coder: C,
  edit predictor: Predictor,
  tree: Int,
  leaf: u32,
  situation: Situation,
) -> Count {
  require 0 <= tree < batch
  spec shape = @tree(tree, (old predictor).counters.size)
  proved require is_pause(leaf), shape.is_shaped(), shape.can_end_at(leaf)
  proved require situation.fewer == shape.most, situation.total <= predictor.room
  claim result <= shape.most and predictor.room == old predictor.room
  claim if C.is_encoder() and shape.is_true_end(leaf) { result == shape.met }

  (center, meetings) = (Int(@centers[tree]), Int(@meetings[tree]))
  question = @middle_questions[tree]
  if leaf == large {
    model.code_between(edit coder, edit predictor, situation, meetings)
  } else if leaf == far_below {
    (most, distance) = (center - 2, center - 1 - meetings)
    center - 1 - model.code_distance(edit coder, edit predictor, question, asked, most, distance)
  } else {
    (most, distance) = (situation.fewer - 1 - center, meetings - center)
    center + model.code_distance(edit coder, edit predictor, question, asked, most, distance)
  }
}

// Turns the leaves that were reached into counts. Returns whether they're the ones that were there.
simd fn Forest.harvest(
  self,
  exits: Exits,
  edit choices: Choices,
  first: Size,
  is_true: ProofOnly<Bool>,
) -> Bool {
  spec given = (old choices).counts
  require @size == min(choices.size - first, batch), @size > 0
  proved require @is_for(choices, first)
  proved require every t in 0..@size { @is_settled(t, exits, is_true) }
  proved require if is_true {
    choices.has_counts and every at in first..first + @size { choices.allows(at, given[at]) }
  }

  claim choices.are_same(old choices)
  claim every at in first..first + @size { choices.allows(at, choices.counts[at]) }
  claim every at in 0..choices.size {
    if result or at < first or at >= first + @size { choices.counts[at] == given[at] }
  }

  claim if is_true { result }

  lanes.enable()
  var changed = u64(0), at: Size = 0
  while at < @size {
    invariant choices.are_same(old choices) and at % lanes.width == 0
    invariant every i in first..first + min(at, @size) { choices.allows(i, choices.counts[i]) }
    invariant every i in 0..choices.size {
      if changed == 0 or i < first or i >= first + at { choices.counts[i] == given[i] }
    }

    invariant at <= batch and if is_true { changed == 0 }

    tables = Tables.at(choices, first + at)
    counts = tables.counts(@meetings_at(exits, at, tables.fewer))
    before = choices.lanes_at(choices.counts, first + at)
    changed |= lanes.select(k => (tables.fewer[k] > 0) & (counts[k] != before[k]))
    lanes.store(edit choices.counts, first + at, counts)
    at += lanes.width
  }

  changed == 0
}

inline fn Forest.meetings_at(self, exits: Exits, at: Size, most: Lanes) -> Lanes {
  require at < batch
  proved require every k in 0..lanes.width {
    most[k] == 0 or most[k] == @mosts[at + k] and 0 <= @meetings_of(at + k, exits) <= most[k]
  }

  claim every k in 0..lanes.width {
    result[k] == if most[k] == 0 { 0 } else { @meetings_of(at + k, exits) }
  }

  (exit, finished) = (lanes.load(exits.edges, at), lanes.load(exits.meetings, at))
  center = lanes.load(@centers, at)
  leaf = lanes.of(k => if most[k] == 0 { never_met } else { leaf_of(exit[k]) })
  lanes.of(k => {
    near = u32(max(small(center[k]) + i32(leaf[k]) - centered, 0))
    between = if is_pause(leaf[k]) { finished[k] } else { near }
    if leaf[k] == never_met { 0 } else if leaf[k] == always_met { most[k] } else { between }
  })
}
