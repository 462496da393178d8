// Ties the strands to the levels of levels.stet. A *ring* has a level for each strand, in the
// column that the strand has come to.
part of enumerate

// The strand that's in the phase before, and so in the column that this one goes to next.
spec fn ahead(end: Int) -> Int {
  if end == 0 { 7 } else { end - 1 }
}

// Whether each level is about to begin, and leads to the one ahead of it.
spec fn is_ring(ring: [Level], size: Int, is_sender: Bool) -> Bool {
  ring.size == 8 and 0 < size <= circle.max_block_bytes and every end in 0..8 {
    is_on(ring[end], [], ring[end].column, is_sender)
      and ring[end].column.size == size
      and ring[end].leads_to(ring[ahead(end)])
  }
}

// Each fork that has been visited has made one cut.
spec fn visited_in(ring: [Level]) -> Int { ring.sum(level => level.cuts.size - 2) }

spec fn forks_in(ring: [Level]) -> Int { ring.sum(level => level.forks.size) }

proof fn adds_up(ring: [Level]) {
  require ring.size == 8
  claim visited_in(ring)
    == ring[0].cuts.size
      + ring[1].cuts.size
      + ring[2].cuts.size
      + ring[3].cuts.size
      + ring[4].cuts.size
      + ring[5].cuts.size
      + ring[6].cuts.size
      + ring[7].cuts.size
      - 16
  claim forks_in(ring)
    == ring[0].forks.size
      + ring[1].forks.size
      + ring[2].forks.size
      + ring[3].forks.size
      + ring[4].forks.size
      + ring[5].forks.size
      + ring[6].forks.size
      + ring[7].forks.size

  prove ring == [ring[0], ring[1], ring[2], ring[3], ring[4], ring[5], ring[6], ring[7]]
}

spec fn first_ring(columns: [Column], is_sender: Bool) -> [Level] {
  require columns.size == 8

  range_list(0, 8).map(end => Level.first(columns[end], columns[(end + 1) % 8].zeros, is_sender))
}

// Whether nothing need be known of a column but its size and its zeros.
spec fn can_begin(column: Column, size: Int, is_sender: Bool) -> Bool {
  column.size == size
    and column.rank(0) == 0
    and column.rank(size) == column.zeros
    and column.is_settled(0, size)
    and (not is_sender or column.is_whole())
}

proof fn first_ring_is_sound(columns: [Column], size: Int, is_sender: Bool) {
  spec ring = first_ring(columns, is_sender)

  require columns.size == 8, 0 < size <= circle.max_block_bytes
  require every column in columns { can_begin(column, size, is_sender) }

  claim is_ring(ring, size, is_sender) and visited_in(ring) == 0

  prove every end in 0..8 { ring[end].is_at(columns[end]) } by {
    levels.first_is_sound(columns[end], columns[(end + 1) % 8].zeros, is_sender)
  }

  prove every end in 0..8 { ring[end].leads_to(ring[ahead(end)]) } by {
    levels.first_leads_on(ring[end], columns[ahead(end)], is_sender)
  }

  adds_up(ring)
}

// A strand's visits at one length, and its column after them.
spec data Turn { done: List<Step>, column: Column }

spec fn Turn.ends(self, level: Level, is_sender: Bool) -> Bool {
  is_on(level, @done, @column, is_sender) and @done.size == level.forks.size
}

spec fn next_level(ring: [Level], turns: [Turn], end: Int) -> Level {
  require ring.size == 8, turns.size == 8, 0 <= end < 8

  (own, next) = (turns[end], turns[ahead(end)])
  ring[ahead(end)].after(next.done).next_from(next.column, ring[end].after(own.done))
}

spec fn next_ring(ring: [Level], turns: [Turn]) -> [Level] {
  require ring.size == 8, turns.size == 8

  range_list(0, 8).map(end => next_level(ring, turns, end))
}

proof fn next_level_is_sound(ring: [Level], turns: [Turn], size: Int, is_sender: Bool, end: Int) {
  spec (next, second) = (ahead(end), ahead(ahead(end)))
  spec level = next_level(ring, turns, end)

  require is_ring(ring, size, is_sender), turns.size == 8, 0 <= end < 8
  require every e in 0..8 { turns[e].ends(ring[e], is_sender) }

  claim is_on(level, [], level.column, is_sender) and level.column.size == size
  claim level.cuts.size == ring[next].cuts.size + ring[next].forks.size
  claim level.leads_to(next_level(ring, turns, next))

  (source, over) = (ring[end].after(turns[end].done), ring[next].after(turns[next].done))
  target = ring[second].after(turns[second].done)
  levels.next_from_is_sound(over, turns[next].column, source, turns[end].column)
  levels.next_leads_on(over, turns[next].column, source, target, turns[second].column)
}

proof fn next_ring_is_sound(ring: [Level], turns: [Turn], size: Int, is_sender: Bool) {
  spec next = next_ring(ring, turns)

  require is_ring(ring, size, is_sender), turns.size == 8
  require every end in 0..8 { turns[end].ends(ring[end], is_sender) }

  claim is_ring(next, size, is_sender) and visited_in(next) == visited_in(ring) + forks_in(ring)

  prove every end in 0..8 {
    is_on(next[end], [], next[end].column, is_sender)
      and next[end].column.size == size
      and next[end].leads_to(next[ahead(end)])
      and next[end].cuts.size == ring[ahead(end)].cuts.size + ring[ahead(end)].forks.size
  } by {
    next_level_is_sound(ring, turns, size, is_sender, end)
  }

  adds_up(ring)
  adds_up(next)
}

// Each column has fewer forks than rows. If they've all been visited, nothing is left to learn.
proof fn ring_has_few_forks(ring: [Level], size: Int, is_sender: Bool) {
  require is_ring(ring, size, is_sender)
  claim visited_in(ring) + forks_in(ring) <= 8 * (size - 1)
  claim every level in ring { visited_in(ring) < 8 * (size - 1) or level.column.is_whole() }

  prove every level in ring { level.cuts.size - 2 + level.forks.size < size } by {
    levels.forks_are_few(level, level.column)
  }

  adds_up(ring)
  prove every level in ring { visited_in(ring) < 8 * (size - 1) or level.column.is_whole() } by {
    if visited_in(ring) >= 8 * (size - 1) { levels.all_cut_is_whole(level, level.column) }
  }
}
