// What the proofs about the trees say of their edges.
//
// Each node stands for a range of meetings that are still possible. An edge *is a branch* if it
// leads to a node or a leaf that's within the count's bounds, which holds whatever the answers are.
// It *is true* if the encoder's meetings are still possible after it.
part of trees

spec data Fields { tree: Int, node: Int, leaf: Int, answer: Bool, question: Int }

spec fn fields_of(edge: Int) -> Fields {
  opaque

  claim if 0 <= edge < 1 << 32 {
    0 <= result.tree < batch
      and 0 <= result.node < nodes
      and 0 <= result.leaf < 16
      and 0 <= result.question <= stop
  }

  Fields {
    tree: edge % batch,
    node: edge / node_unit % nodes,
    leaf: edge / leaf_unit % 16,
    answer: edge / answer_unit % 2 == 1,
    question: edge / question_unit,
  }
}

// `met` is the encoder's meetings, and the predictor has counters for so many `questions`.
spec data Tree {
  number: Int,
  most: Int,
  met: Int,
  center: Int,
  question: Int,
  onward: Fields,
  questions: Int,
}

spec fn is_center(center: Int, most: Int) -> Bool {
  if center == 0 { most > 2 } else { 1 <= center <= max(most - 1, 1) and most <= largest_total }
}

spec fn Tree.is_shaped(self) -> Bool {
  @most >= 1 and is_center(@center, @most) and (@center == 0 or @question + doublings < @questions)
}

spec fn Tree.farthest(self, side: Int) -> Int {
  if @center == 0 { -1 } else if side == above { @most - 1 - @center } else { @center - 2 }
}

spec fn Tree.distance(self, side: Int) -> Int {
  if side == above { @met - @center } else { @center - 1 - @met }
}

spec fn side_of(node: Int) -> Int {
  if node < below { above } else { below }
}

// Whether both of a node's answers are within the bounds.
spec fn Tree.can_ask(self, node: Int) -> Bool {
  farthest = @farthest(side_of(node))
  @most >= 1 and match node {
    0 => true
    1 => @most >= 2
    2 => @center >= 2
    3 | 7 => farthest >= 1
    4 | 8 => farthest >= 2
    5 | 9 => farthest >= 4
    6 | 10 => farthest >= 3
    else => false
  }
}

// Whether the true answers lead to a node.
spec fn Tree.comes_to(self, node: Int) -> Bool {
  (distance, farthest) = (@distance(side_of(node)), @farthest(side_of(node)))
  match node {
    0 => 0 <= @met <= @most
    1 => 0 < @met <= @most
    2 => 0 < @met < @most
    3 | 7 => 0 <= distance <= farthest
    4 | 8 => 1 <= distance <= farthest
    5 | 9 => 2 <= distance <= farthest
    else => 2 <= distance <= 3
  }
}

spec fn Tree.answer_at(self, node: Int) -> Bool {
  distance = @distance(side_of(node))
  match node {
    0 => @met == 0
    1 => @met == @most
    2 => @met < @center
    3 | 7 => distance > 0
    4 | 8 => distance > 1
    5 | 9 => distance > 3
    else => distance == 2
  }
}

spec fn pauses(leaf: Int) -> Bool { leaf == large or leaf == far_below or leaf == far_above }

spec fn meetings_at_leaf(leaf: Int, most: Int, center: Int) -> Int {
  if leaf == never_met { 0 } else if leaf == always_met { most } else { center + leaf - centered }
}

spec fn Tree.can_end_at(self, leaf: Int) -> Bool {
  if leaf == large { return @center == 0 }
  if leaf == far_below { return @farthest(below) >= reach }
  if leaf == far_above { return @farthest(above) >= reach }
  0 <= meetings_at_leaf(leaf, @most, @center) <= @most
}

spec fn Tree.is_true_end(self, leaf: Int) -> Bool {
  if leaf == large { return 0 < @met < @most }
  if leaf == far_below { return reach <= @distance(below) <= @farthest(below) }
  if leaf == far_above { return reach <= @distance(above) <= @farthest(above) }
  meetings_at_leaf(leaf, @most, @center) == @met
}

spec fn Tree.keeps(self, edge: Fields) -> Bool { edge.tree == @number and edge.question != stop }

spec fn Tree.is_branch(self, node: Int, edge: Fields) -> Bool {
  if @keeps(edge) {
    edge.leaf == 0 and edge.question < @questions and edge.node > node and @can_ask(edge.node)
  } else if pauses(edge.leaf) {
    @can_end_at(edge.leaf) and edge.tree == @number
  } else {
    @can_end_at(edge.leaf) and edge == Fields { ..@onward, leaf: edge.leaf }
  }
}

spec fn Tree.is_true(self, edge: Fields) -> Bool {
  if @keeps(edge) {
    @comes_to(edge.node) and edge.answer == @answer_at(edge.node)
  } else {
    @is_true_end(edge.leaf)
  }
}

// Whether a node's two edges are right.
spec fn Tree.is_sound(self, node: Int, if_yes: Fields, if_no: Fields) -> Bool {
  not @can_ask(node)
    or @is_branch(node, if_yes)
      and @is_branch(node, if_no)
      and (not @comes_to(node) or @is_true(if @answer_at(node) { if_yes } else { if_no }))
}

// Whether an edge is right for meetings that are known to be on one side of the center.
spec fn Tree.enters(self, side: Int, edge: Fields) -> Bool {
  @most < 1
    or @farthest(side) < 0
    or @is_branch(is_below, edge) and (not @comes_to(side) or @is_true(edge))
}

spec fn Grove.tree(self, k: Int, questions: Int) -> Tree {
  require 0 <= k < lanes.width

  Tree {
    number: @at + k,
    most: @most[k],
    met: @met[k],
    center: @center[k],
    question: @question[k],
    onward: fields_of(@onward[k]),
    questions,
  }
}

spec fn Grove.is_ready(self, questions: Int) -> Bool {
  @at <= batch - lanes.width and toss < questions <= all_questions and every k in 0..lanes.width {
    tree = @tree(k, questions)
    @number[k] == tree.number
      and tree.question + doublings < 1 << 16
      and (tree.most == 0 or tree.is_shaped())
      and tree.onward.leaf == 0
      and not tree.keeps(tree.onward)
  }
}

spec fn Branches.is_sound(self, tree: Tree, node: Int) -> Bool {
  place = node * batch + tree.number
  0 <= place < nodes * batch
    and tree.is_sound(node, fields_of(@if_yes[place]), fields_of(@if_no[place]))
}

spec fn Branches.are_sound(self, grove: Grove, node: Int, questions: Int) -> Bool {
  every k in 0..lanes.width { @is_sound(grove.tree(k, questions), node) }
}

// Whether only some nodes of the sixteen trees from `at` on have changed.
spec fn Branches.keep(self, before: Branches, at: Int, first_node: Int, end_node: Int) -> Bool {
  every place in 0..nodes * batch {
    (first_node <= place / batch < end_node and at <= place % batch < at + lanes.width)
      or (@if_yes[place] == before.if_yes[place] and @if_no[place] == before.if_no[place])
  }
}

spec fn Forest.tree(self, t: Int, questions: Int) -> Tree {
  require 0 <= t < batch

  Tree {
    number: t,
    most: @mosts[t],
    met: @meetings[t],
    center: @centers[t],
    question: @middle_questions[t],
    onward: fields_of(@roots[t + 1]),
    questions,
  }
}

spec fn Forest.has_root(self, t: Int, questions: Int) -> Bool {
  if t < 0 or t > batch { return false }
  root = fields_of(@roots[t])
  root.leaf == 0
    and if t >= @size {
      root.question == stop
    } else {
      root.tree == t
        and root.node == is_never
        and root.question < questions
        and root.answer == (@meetings[t] == 0)
    }
}

spec fn Forest.has_tree(self, t: Int, questions: Int) -> Bool {
  0 <= t < batch
    and @has_root(t + 1, questions)
    and @tree(t, questions).is_shaped()
    and every node in 0..below + 4 { @branches.is_sound(@tree(t, questions), node) }
}

spec fn Forest.is_planted(self, questions: Int) -> Bool {
  @size <= batch
    and questions <= all_questions
    and @has_root(0, questions)
    and every t in 0..@size { @has_tree(t, questions) }
}

// Whether a tree is for the choice that's `t` after the first.
spec fn Forest.has_table(self, t: Int, choices: Choices, first: Int) -> Bool {
  at = first + t
  if not (0 <= t < batch and 0 <= at < choices.size) { return false }
  (total, before, after) = (choices.totals[at], choices.zero_befores[at], choices.zero_afters[at])
  (low, high, count) = (max(0, before + after - total), min(before, after), choices.counts[at])
  rises = (2 * before <= total) == (2 * after <= total)
  @mosts[t] == high - low
    and (not (choices.has_counts and low <= count <= high)
      or @meetings[t] == if rises { count - low } else { high - count })
}

spec fn Forest.is_for(self, choices: Choices, first: Int) -> Bool {
  every t in 0..@size { @has_table(t, choices, first) }
}

// Whether they're an encoder's choices, with every count within its bounds.
spec fn are_true(choices: Choices) -> Bool {
  choices.has_counts and every at in 0..choices.size { choices.allows(at, choices.counts[at]) }
}

spec fn Forest.has_true_meetings(self) -> Bool {
  @size <= batch and every t in 0..@size { @meetings[t] <= @mosts[t] }
}

// The meetings that a tree's answers led to.
spec fn Forest.meetings_of(self, t: Int, exits: Exits) -> Int {
  require 0 <= t < batch + lanes.width

  leaf = fields_of(exits.edges[t]).leaf
  if pauses(leaf) {
    exits.meetings[t]
  } else {
    meetings_at_leaf(leaf, @mosts[t], min(@centers[t], largest_total))
  }
}

spec fn Forest.is_settled(self, t: Int, exits: Exits, is_true: Bool) -> Bool {
  0 <= t < batch
    and 0 <= @meetings_of(t, exits) <= @mosts[t]
    and (not is_true or @meetings_of(t, exits) == @meetings[t])
}

// The tree that an edge leads into or pauses in.
spec fn Forest.tree_after(self, edge: Fields) -> Int {
  if edge.question == stop and not pauses(edge.leaf) { @size } else { edge.tree }
}

// Whether the answers so far could have led to an edge, and have settled the trees before it.
spec fn Forest.has_come_to(
  self,
  edge: Fields,
  exits: Exits,
  questions: Int,
  is_true: Bool,
) -> Bool {
  t = @tree_after(edge)
  if not (0 <= t <= @size <= batch
      and every earlier in 0..t { @is_settled(earlier, exits, is_true) }) {
    return false
  }

  if t == @size { return edge.question == stop and not pauses(edge.leaf) }
  tree = @tree(t, questions)
  (not is_true or tree.is_true(edge))
    and if edge.question == stop {
      fields_of(exits.edges[t]) == edge and tree.can_end_at(edge.leaf)
    } else {
      edge.question < questions and tree.can_ask(edge.node)
    }
}

// No more than this many edges can come after this one.
spec fn Forest.edges_after(self, edge: Fields) -> Int {
  trees = @size - @tree_after(edge)
  if trees == 0 { return 0 }
  trees * (nodes + 1) - if edge.question == stop { nodes } else { edge.node }
}

proof fn step_is_sound(
  forest: Forest,
  from: Fields,
  is_yes: Bool,
  before: Exits,
  after: Exits,
  questions: Int,
  is_true: Bool,
) {
  spec place = from.node * batch + from.tree
  spec edge = if is_yes { forest.branches.if_yes[place] } else { forest.branches.if_no[place] }

  require 0 <= from.tree < batch, 0 <= from.node < nodes, from.question != stop
  require forest.is_planted(questions), forest.has_come_to(from, before, questions, is_true)
  require if is_true { is_yes == from.answer and forest.has_true_meetings() }
  require after.meetings == before.meetings
  require after.edges == before.edges.with_item_at(from.tree, edge)

  claim forest.has_come_to(fields_of(edge), after, questions, is_true)
  claim 0 <= forest.edges_after(fields_of(edge)) < forest.edges_after(from)

  prove forest.has_tree(from.tree, questions)
  prove forest.branches.is_sound(forest.tree(from.tree, questions), from.node)
  prove every t in 0..from.tree { forest.is_settled(t, after, is_true) }
}
