// Goes through a circle's patterns with phases, to send their counts or to receive them.
//
// A fork at one phase is looked up in that phase's column, and with a bit in front, it starts at
// the phase before. But it still ends where it did. So a length's forks make eight *strands*, by
// the phase of the bit that follows them, and each strand leads on to itself. They're visited in
// the order of those phases, and each in the same way as a whole length is without phases.
part of enumerate

pub fn send_with_phases<C: Channel + Owned>(
  columns: Columns,
  edit channel: C,
  watch: fn(Tally, C),
) {
  proved require phases.are_whole(columns, columns[0].size) and columns[0].size > 0
  proved require C.is_encoder()

  var senders = List<Sender>()
  for column in columns { senders.push(Sender { column }) }
  _ = walk_strands(edit senders, edit channel, large, watch)
}

// Rebuilds the columns of a circle of `size` bytes, given the zeros at each phase. Returns none if
// the channel runs out, or if its counts leave some rows tied.
pub fn receive_with_phases<C: Channel>(
  size: BlockSize,
  zeros: [Count; 8],
  edit channel: C,
  crew_from: Size = large,
) -> Columns? {
  require every count in zeros { count <= size }

  var receivers =
    List.filled_by(8, phase => Receiver { draft: Draft.new(size, zeros[(phase + 7) % 8]) })
  visited = walk_strands(edit receivers, edit channel, crew_from, (_, _) => {})
  if visited < 8 * (size - 1) { return none }
  arrays.filled_by(phase => replace(edit receivers[phase].draft, Draft.new(0, 0)).finish())
}

// Its forks are in `pages`, unless there are only a few.
data Strand { size: Size, forks: [Fork; 2 * few], pages: List<Page> }

const no_fork = Fork { start: 0, zero_after: 0, total: 0 }

// The empty pattern is a fork, unless all the bits at its phase are the same.
fn Strand.new(size: Count, zeros: Count) -> Strand {
  root = Fork { start: 0, zero_after: u32(zeros), total: u32(size) }
  Strand { size: Int(root.parts()), forks: [root; 2 * few], pages: [] }
}

// What the strands take turns to use.
data Tools { longer: Longer, scratch: Scratch, crews: Crews, has_crews: Bool }

// Takes a side for each phase, and returns how many forks it visited.
simd fn walk_strands<S: Side, C: Channel>(
  edit sides: [S],
  edit channel: C,
  crew_from: Size,
  watch: fn(Tally, C),
) -> Size {
  require sides.size == 8

  size = sides[0].known().size
  var strands = List.filled_by(8, phase => Strand.new(size, sides[(phase + 1) % 8].known().zeros))
  var progress = Progress {}
  var tools = Tools {
    longer: Longer.new(),
    scratch: Scratch.new(),
    crews: Crews {},
    has_crews: 8 * size >= crew_from,
  }

  spec level = Level.first(sides[0].known(), 0, S.is_sender())
  while not channel.has_run_out() {
    var tally = Tally { length: progress.length + 1, visited: 0, written: 0 }
    for end in 0..8 {
      edit strand = strands[end]
      if strand.size == 0 { continue }

      // The counts of one length are found from patterns that are two bits shorter.
      edit side = sides[(end - (tally.length - 2)) & 7]
      var done: ProofOnly<List<Step>> = proof_only([])
      tally.visited += strand.size
      tally.written += if strand.size <= few and strand.pages.is_empty() {
        strand.visit_few(edit side, edit channel, tally.length, proof_only(level), edit done)
      } else {
        strand.visit_pages(
          edit side,
          edit channel,
          edit tools,
          tally.length,
          proof_only(level),
          edit done,
        )
      }
    }

    if tally.visited == 0 { break }
    progress = Progress { length: tally.length, visited: progress.visited + tally.visited }
    watch(tally, channel)
  }

  progress.visited
}

// Replaces its forks with those of the next length, and returns how many counts were written.
inline fn Strand.visit_few<S: Side, C: Channel>(
  edit self,
  edit side: S,
  edit channel: C,
  length: Size,
  level: ProofOnly<Level>,
  edit done: ProofOnly<List<Step>>,
) -> Size {
  var after_one = [no_fork; few], next_zero = 0, next_one = 0, written = 0
  for at in 0..@size {
    (zero, one, is_written) = visit(edit side, edit channel, @forks[at], length, level, edit done)
    @forks[next_zero] = zero
    after_one[next_one] = one
    next_zero += Int(zero.parts())
    next_one += Int(one.parts())
    written += Int(is_written)
  }

  for at in 0..next_one { @forks[next_zero + at] = after_one[at] }
  @size = next_zero + next_one
  written
}

// The same for more than a few.
fn Strand.visit_pages<S: Side, C: Channel>(
  edit self,
  edit side: S,
  edit channel: C,
  edit tools: Tools,
  length: Size,
  level: ProofOnly<Level>,
  edit done: ProofOnly<List<Step>>,
) -> Size {
  edit longer = tools.longer
  if @pages.is_empty() {
    for fork in @forks[..@size] { longer.push(fork) }
    _ = longer.move_to(edit @pages)
  }

  written = if @size >= many and tools.has_crews {
    tools.crews.share_length(
      edit side,
      edit channel,
      edit @pages,
      edit longer,
      length,
      level,
      edit done,
    )
  } else {
    tools.scratch.go_through(
      edit side,
      edit channel,
      edit @pages,
      edit longer,
      length,
      level,
      edit done,
    )
  }

  @size = longer.move_to(edit @pages)
  if @size <= few and @pages.size == 1 and @pages.pop() is some(page) {
    for at in 0..@size { @forks[at] = page.fork(at) }
    longer.recycle(page)
  }

  written
}
