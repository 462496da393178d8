// Takes some forks from one length to the next. A *strand* is the forks of a length that are looked
// up in one column. Without phases that's all of them, and with phases there are eight strands.
part of enumerate

// A long repeat leaves a few forks at each of very many lengths. Up to this many are visited one
// at a time, which is sooner done than a vector.
const few = 8

// Two lengths' forks, with one in each half, so that the longer ones needn't be copied into place.
// Those that begin with 1 start at the half's middle.
type Halves = [Fork; 4 * few]

// Where a few forks are. They're in the half that starts at `half`, and `after_zero` of them come
// before its middle. This is apart from the halves so that a loop can keep it in registers.
data Places { size: Size, half: Int, after_zero: Int }
  where half == 0 or half == 2 * few, 0 <= after_zero <= few, 0 <= size - after_zero <= few

// Up to `few` forks that are in a row, at the start of the halves.
inline fn Places.at_start(size: Size) -> Places {
  require size <= few

  Places { size, half: 0, after_zero: size }
}

inline fn Places.of_fork(self, at: Int) -> Int {
  @half + at + if at >= @after_zero { few - @after_zero } else { 0 }
}

// Its forks are in `pages`, or else there are few enough for the halves.
data Strand { size: Size, pages: List<Page>, halves: Halves, places: Places }

// The empty pattern is a fork, unless all the bits that follow it are the same.
fn Strand.new(size: Count, zeros: Count) -> Strand {
  claim result.holds(
    if 0 < zeros < size { [Split { start: 0, middle: zeros, end: size }] } else { [] }
  )

  root = Fork { start: 0, zero_after: u32(zeros), total: u32(size) }
  forks = Int(root.parts())
  Strand { size: forks, pages: [], halves: [root; 4 * few], places: Places.at_start(forks) }
}

// Crews can leave even a few forks in several pages.
inline fn Strand.has_few(self) -> Bool { @size <= few and @pages.is_empty() }

// What it takes to visit pages. Strands can take turns to use it.
data Tools { longer: Longer, scratch: Scratch, crews: Crews, has_crews: Bool }

inline fn Tools.new(has_crews: Bool) -> Tools {
  claim result.are_idle()

  Tools { longer: Longer.new(), scratch: Scratch.new(), crews: Crews {}, has_crews }
}

// Replaces its forks with those of the next length, and returns how many counts were written.
inline fn Strand.advance<S: Side, C: Channel>(
  edit self,
  edit side: S,
  edit channel: C,
  edit tools: Tools,
  length: Size,
  level: ProofOnly<Level>,
  edit done: ProofOnly<List<Step>>,
) -> Size {
  proved require is_on(level, done, side.known(), S.is_sender()) and done.is_empty()
  proved require not S.is_sender() or C.is_encoder()
  proved require @holds(level.forks) and tools.are_idle() and has_room(level)
  claim is_on(level, done, side.known(), S.is_sender()) and @has_moved_on(level, done)
  claim result <= done.size and tools.are_idle()

  if not @has_few() {
    return @visit_pages(edit side, edit channel, edit tools, length, level, edit done)
  }

  written = visit_few(edit @halves, edit @places, edit side, edit channel, length, level, edit done)
  @size = @places.size
  written
}

// Visits a few forks one at a time, and puts the longer ones in the other half. Returns how many
// counts were written.
inline fn visit_few<S: Side, C: Channel>(
  edit halves: Halves,
  edit places: Places,
  edit side: S,
  edit channel: C,
  length: Size,
  level: ProofOnly<Level>,
  edit done: ProofOnly<List<Step>>,
) -> Size {
  proved require is_on(level, done, side.known(), S.is_sender()) and done.is_empty()
  proved require not S.is_sender() or C.is_encoder()
  proved require places.hold(halves, level.forks) and places.size <= few
  claim is_on(level, done, side.known(), S.is_sender()) and done.size == level.forks.size
  claim places.hold(halves, all_longer_forks(level, done)) and result <= done.size

  (half, other) = (places.half, places.half ^ (2 * few))
  var next_zero = other, next_one = other + few, written = 0
  spec before = halves
  for at in 0..places.size {
    spec zero_forks = longer_forks(done, 0, level.column.zeros)
    spec one_forks = longer_forks(done, 1, level.column.zeros)

    invariant is_on(level, done, side.known(), S.is_sender()) and done.size == at
    invariant 0 <= written <= at and every i in half..half + 2 * few { halves[i] == before[i] }
    invariant next_zero == other + zero_forks.size and has_forks(halves, other, zero_forks)
    invariant next_one == other + few + one_forks.size and has_forks(halves, other + few, one_forks)

    fork = halves[places.of_fork(at)]
    (zero, one, is_written) = visit(edit side, edit channel, fork, length, level, edit done)
    halves[next_zero] = zero
    halves[next_one] = one
    next_zero += Int(zero.parts())
    next_one += Int(one.parts())
    written += Int(is_written)
  }

  after_zero = next_zero - other
  places = Places { size: after_zero + next_one - other - few, half: other, after_zero }
  written
}

// Returns the rows of 0w and of 1w, and whether a count was written.
inline fn visit<S: Side, C: Channel>(
  edit side: S,
  edit channel: C,
  fork: Fork,
  length: Size,
  level: ProofOnly<Level>,
  edit done: ProofOnly<List<Step>>,
) -> (Fork, Fork, Bool) {
  proved require is_on(level, done, side.known(), S.is_sender())
  proved require not S.is_sender() or C.is_encoder()
  proved require done.size < level.forks.size and fork.rows() == level.forks[done.size]
  claim is_on(level, done, side.known(), S.is_sender()) and done.size == (old done).size + 1
  claim every bit in 0..2 {
    longer_forks(done, bit, level.column.zeros) == with_fork(
      longer_forks(old done, bit, level.column.zeros),
      if bit == 0 { result.0 } else { result.1 },
    )
  }

  spec before = side.known()
  proof levels.fork_fits(level.after(done), before, fork.rows())
  above = side.known().zeros_above(fork.start)
  (total, zero_after) = (Int(fork.total), Int(fork.zero_after))
  zero_before = side.known().zeros_above(Int(fork.start) + total) - above
  var count = min(zero_before, zero_after)
  is_mixed = (0 < zero_before) & (zero_before < total)
  if is_mixed {
    choice = Choice.of(Margins { total, zero_before, zero_after }, length) else panic("it's a fork")
    count = side.settle(edit channel, fork, above, choice)
  }

  spec step = level.step(fork.rows(), count)
  proof moves_on(level, done, before, side.known(), [step])
  zero = Fork { start: u32(above), zero_after: u32(count), total: u32(zero_before) }
  one = fork.after_one(zero, u32(side.known().zeros))
  proof extends_one_step(done, step, 0, before.zeros, zero)
  proof extends_one_step(done, step, 1, before.zeros, one)
  done = proof_only(done + [step])
  (zero, one, is_mixed)
}

// Visits its forks a page at a time, with crews if there are many.
fn Strand.visit_pages<S: Side, C: Channel>(
  edit self,
  edit side: S,
  edit channel: C,
  edit tools: Tools,
  length: Size,
  level: ProofOnly<Level>,
  edit done: ProofOnly<List<Step>>,
) -> Size {
  proved require is_on(level, done, side.known(), S.is_sender()) and done.is_empty()
  proved require not S.is_sender() or C.is_encoder()
  proved require @holds(level.forks) and tools.are_idle() and has_room(level)
  claim is_on(level, done, side.known(), S.is_sender()) and @has_moved_on(level, done)
  claim result <= done.size and tools.are_idle()

  proof levels.forks_are_few(level, level.column)
  edit longer = tools.longer
  if @pages.is_empty() {
    for at in 0..@size {
      invariant longer.forks(0) == level.forks[..at] and longer.forks(1).is_empty()

      longer.push(@halves[@places.of_fork(at)])
    }

    _ = longer.move_to(edit @pages)
  }

  proof stack_has_pages(level, @pages, 0)
  written = if @size >= many and tools.has_crews {
    tools.crews.share_length(
      edit side,
      edit channel,
      edit @pages,
      edit longer,
      length,
      level,
      edit done,
    )
  } else {
    tools.scratch.go_through(
      edit side,
      edit channel,
      edit @pages,
      edit longer,
      length,
      level,
      edit done,
    )
  }

  proof longer_forks_fit(level, done, side.known())
  @size = longer.move_to(edit @pages)
  if @size <= few and @pages.size <= 1 {
    @places = Places.at_start(@size)
    if @pages.pop() is some(page) {
      for at in 0..@size { @halves[at] = page.fork(at) }
      longer.recycle(page)
    }
  }

  written
}

// Goes through all of a length's pages on one core, and returns how many counts were written.
inline fn Scratch.go_through<S: Side, C: Channel>(
  edit self,
  edit side: S,
  edit channel: C,
  edit pages: List<Page>,
  edit longer: Longer,
  length: Size,
  level: ProofOnly<Level>,
  edit done: ProofOnly<List<Step>>,
) -> Size {
  proved require is_on(level, done, side.known(), S.is_sender()) and longer.is_empty()
  proved require not level.is_given or C.is_encoder()
  proved require done.is_empty() and has_stack(level, pages) and on_stack(pages) == level.forks
  claim is_on(level, done, side.known(), S.is_sender()) and holds(longer, level, done)
  claim pages.is_empty() and level.after(done).left().is_empty() and result <= done.size

  proof levels.forks_are_few(level, level.column)
  var written: Size = 0
  while pages.pop() is some(page) {
    invariant is_on(level, done, side.known(), S.is_sender()) and holds(longer, level, done)
    invariant has_stack(level, pages) and on_stack(pages) == level.after(done).left()
    invariant written <= done.size

    _ = @look_up(side, page, level, done)
    spec before = self
    @pass(edit channel, length)
    proof stays_for(level, page, before, self)
    proof steps_can_extend(level, page, self)
    proof extends_steps(done, @steps(page), level.column.zeros)
    written += @choices.size
    @teach(edit side, proof_only(page), level, edit done)
    longer.extend(page, @visits, @choices, side.known().zeros)
    longer.recycle(page)
  }

  written
}
