// Goes through a circle's patterns with phases, to send their counts or to receive them.
//
// A fork at one phase is looked up in that phase's column, and with a bit in front, it starts at
// the phase before. But it still ends where it did. So a length's forks make eight strands, by
// the phase of the bit that follows them, and each strand leads on to itself. They're visited in
// the order of those phases, and each in the same way as a whole length is without phases.
part of enumerate

pub fn send_with_phases<C: Channel + Owned>(
  columns: Columns,
  edit channel: C,
  watch: fn(Tally, C),
) {
  proved require phases.are_whole(columns, columns[0].size)
  proved require 0 < columns[0].size <= circle.max_block_bytes
  proved require C.is_encoder()

  var senders = List<Sender>()
  for column in columns {
    invariant every sender in senders { can_begin(sender.column, columns[0].size, true) }

    proof whole_is_settled(column, 0, column.size)
    senders.push(Sender { column })
  }

  _ = walk_strands(edit senders, edit channel, large, watch)
}

// Rebuilds the columns of a circle of `size` bytes, given the zeros at each phase. Returns none if
// the channel runs out, or if its counts leave some rows tied.
pub fn receive_with_phases<C: Channel>(
  size: BlockSize,
  zeros: [Count; 8],
  edit channel: C,
  crew_from: Size = large,
) -> Columns? {
  require every count in zeros { count <= size }

  // Whatever the counts are, so long as they're within their bounds.
  claim never panics
  claim terminates
  claim if result is some(columns) { phases.are_whole(columns, size) }

  var receivers =
    List.filled_by(8, phase => Receiver { draft: Draft.new(size, zeros[(phase + 7) % 8]) })
  visited = walk_strands(edit receivers, edit channel, crew_from, (_, _) => {})
  if visited < 8 * (size - 1) { return none }
  var columns = [Draft.new(0, 0).finish(); 8]
  for phase, receiver in take receivers { columns[phase] = (take receiver.draft).finish() }
  columns
}

// Takes a side for each phase, and returns how many forks it visited.
simd fn walk_strands<S: Side, C: Channel>(
  edit sides: [S],
  edit channel: C,
  crew_from: Size,
  watch: fn(Tally, C),
) -> Size {
  spec rows = (old sides)[0].known().size
  proved require sides.size == 8 and 0 < sides[0].known().size <= circle.max_block_bytes
  proved require every side in sides { can_begin(side.known(), rows, S.is_sender()) }
  proved require not S.is_sender() or C.is_encoder()

  // Fewer patterns are visited than the circle has bits.
  claim result <= 8 * (rows - 1)
  claim every side in sides {
    side.known().size == rows and (result < 8 * (rows - 1) or side.known().is_whole())
  }

  size = sides[0].known().size
  var strands = List.filled_by(8, phase => Strand.new(size, sides[(phase + 1) % 8].known().zeros))
  var progress = Progress {}, tools = Tools.new(8 * size >= crew_from)
  spec columns = sides.map(side => side.known())
  spec var ring: List<Level> = first_ring(columns, S.is_sender())
  proof first_ring_is_sound(columns, size, S.is_sender())
  while not channel.has_run_out() {
    invariant is_ring(ring, size, S.is_sender()) and tools.are_idle() and strands.size == 8
    invariant progress.visited == visited_in(ring) and progress.length <= progress.visited + 1
    invariant every end in 0..8 {
      strands[end].holds(ring[end].forks)
        and sides[phase_of(end, progress.length + 1)].known() == ring[end].column
    }

    decreases 8 * size - progress.visited

    proof ring_has_few_forks(ring, size, S.is_sender())
    length = progress.length + 1
    var turns: ProofOnly<List<Turn>> = proof_only([])
    tally = take_turns(
      edit strands,
      edit sides,
      edit channel,
      edit tools,
      length,
      proof_only(ring),
      edit turns,
    )
    if tally.visited == 0 { break }
    proof next_ring_is_sound(ring, turns, size, S.is_sender())
    spec ring = next_ring(ring, turns)
    progress = Progress { length, visited: progress.visited + tally.visited }
    watch(tally, channel)
  }

  proof ring_has_few_forks(ring, size, S.is_sender())
  prove every phase in 0..8 {
    sides[phase].known() == ring[(phase + progress.length - 1) % 8].column
  }

  progress.visited
}

// Returns the phase at which a strand's forks start. They're two bits shorter than their counts.
inline fn phase_of(end: Size, length: Size) -> Int {
  claim result == (end - (length - 2)).floor_mod(8)

  (end - (length - 2)) & 7
}

// Visits the forks of one length.
inline fn take_turns<S: Side, C: Channel>(
  edit strands: [Strand],
  edit sides: [S],
  edit channel: C,
  edit tools: Tools,
  length: Size,
  ring: ProofOnly<List<Level>>,
  edit turns: ProofOnly<List<Turn>>,
) -> Tally {
  proved require strands.size == 8 and sides.size == 8 and turns.is_empty() and tools.are_idle()
  proved require is_ring(ring, sides[0].known().size, S.is_sender())
  proved require not S.is_sender() or C.is_encoder()
  proved require every end in 0..8 {
    strands[end].holds(ring[end].forks) and sides[phase_of(end, length)].known() == ring[end].column
  }

  claim result.visited == forks_in(ring) and tools.are_idle() and turns.size == 8
  claim result.visited > 0 or sides == old sides
  claim every end in 0..8 {
    turns[end].ends(ring[end], S.is_sender())
      and strands[end].has_moved_on(ring[end], turns[end].done)
      and sides[phase_of(end, length)].known() == turns[end].column
  }

  var visited: Size = 0, written: Size = 0
  for end in 0..8 {
    invariant turns.size == end and tools.are_idle() and (visited > 0 or sides == old sides)
    invariant written <= visited
      and visited == forks_in(ring[..end])
      and visited <= end * circle.max_block_bytes
    invariant every e in end..8 {
      strands[e].holds(ring[e].forks) and sides[phase_of(e, length)].known() == ring[e].column
    }

    invariant every e in 0..end {
      turns[e].ends(ring[e], S.is_sender())
        and strands[e].has_moved_on(ring[e], turns[e].done)
        and sides[phase_of(e, length)].known() == turns[e].column
    }

    spec level = ring[end]
    var done: ProofOnly<List<Step>> = proof_only([])
    proof levels.forks_are_few(level, level.column)
    edit strand = strands[end]
    if strand.size > 0 {
      edit side = sides[phase_of(end, length)]
      visited += strand.size
      written += strand.advance(
        edit side,
        edit channel,
        edit tools,
        length,
        proof_only(level),
        edit done,
      )
    }

    turns = proof_only(turns + [Turn { done, column: sides[phase_of(end, length)].known() }])
  }

  Tally { length, visited, written }
}
