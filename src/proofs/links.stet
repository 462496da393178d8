// Proves that following the links of a block's sorted columns gives that block.
part of spell

// Whether each column has the last bits of the sorted rotations at its phase, and `origin` is the
// block's own row.
pub spec fn is_sorted_with_phases(block: [u8], columns: [Column], origin: Int) -> Bool {
  opaque

  any orders: List<Order> {
    are_orders(orders, block, columns) and orders[0].rows[0] == origin
  }
}

spec fn are_orders(orders: [Order], block: [u8], columns: [Column]) -> Bool {
  orders.size == 8
    and columns.size == 8
    and columns[0].size > 0
    and has_period(block, 8 * columns[0].size)
    and every phase in 0..8 {
      columns[phase].size == columns[0].size
        and columns[phase].sorts_phase(block, phase, orders[phase].rows, orders[phase].starts)
    }
}

// The row that's up to eight bits back from one at phase 0, and that row's last bit.
spec fn back_through(columns: [Column], row: Int, steps: Int) -> Int {
  require columns.size == 8, 0 <= steps <= 8
  decreases steps

  if steps == 0 { return row }
  columns[(9 - steps) % 8].earlier(back_through(columns, row, steps - 1))
}

spec fn bit_through(columns: [Column], row: Int, steps: Int) -> Int {
  require columns.size == 8, 0 <= steps < 8

  columns[(8 - steps) % 8].bit(back_through(columns, row, steps))
}

spec fn Link.is_from(self, columns: [Column], row: Int) -> Bool {
  columns.size == 8
    and @row == back_through(columns, row, 8)
    and every k in 0..8 { Int(has_bit(@byte, k)) == bit_through(columns, row, k) }
}

// The row that's so many links back.
spec fn along(links: [Link], row: Int, steps: Int) -> Int {
  decreases max(steps, 0)

  if steps <= 0 { row } else { links.get(along(links, row, steps - 1))?.row else 0 }
}

// Whether the first `count` rows from one are all different.
spec fn never_repeats(links: [Link], row: Int, count: Int) -> Bool {
  every later in 0..count {
    every steps in 0..later { along(links, row, steps) != along(links, row, later) }
  }
}

// Whether the bytes from `start` on are those that come before a row.
spec fn are_spelled(bytes: [u8], start: Int, links: [Link], row: Int) -> Bool {
  start >= 0 and every at in start..bytes.size {
    links.get(along(links, row, bytes.size - 1 - at))?.byte == bytes[at]
  }
}

// Stepping back from the end of a byte passes its bits, from the lowest.
proof fn passes_bits(block: [u8], columns: [Column], orders: [Order], at: Int, steps: Int) {
  require block.size > 0, are_orders(orders, block, columns), 0 <= at < columns[0].size
  require 0 <= steps < 8

  spec row = orders[0].rows[after(at, columns[0].size)]
  claim back_through(columns, row, steps + 1) == orders[7 - steps].rows[at]
  claim bit_through(columns, row, steps) == bit_at(block, 8 * at + 7 - steps)

  decreases steps

  if steps > 0 { passes_bits(block, columns, orders, at, steps - 1) }
  (phase, later) = (7 - steps, (8 - steps) % 8)
  pair = Neighbors {
    phase,
    own: columns[phase],
    rows: orders[phase].rows,
    starts: orders[phase].starts,
    column: columns[later],
    later_rows: orders[later].rows,
    later_starts: orders[later].starts,
  }

  steps_to_a_phase(pair, block, at)
}

spec fn are_links(links: [Link], columns: [Column]) -> Bool {
  columns.size == 8
    and links.size == columns[0].size
    and every row, link in links { link.is_from(columns, row) }
}

proof fn goes_round_bytes(block: [u8], columns: [Column], orders: [Order], links: [Link], at: Int) {
  require block.size > 0, are_orders(orders, block, columns), are_links(links, columns)
  require 0 <= at < links.size

  claim along(links, orders[0].rows[0], links.size - 1 - at)
    == orders[0].rows[after(at, links.size)]
  decreases links.size - at

  if at + 1 < links.size {
    goes_round_bytes(block, columns, orders, links, at + 1)
    passes_bits(block, columns, orders, at + 1, 7)
  }
}

proof fn links_make_one_circle(block: [u8], columns: [Column], origin: Int, links: [Link]) {
  require block.size > 0, is_sorted_with_phases(block, columns, origin), are_links(links, columns)
  claim never_repeats(links, origin, links.size)

  prove every orders: List<Order> {
    if are_orders(orders, block, columns) and orders[0].rows[0] == origin {
      never_repeats(links, origin, links.size)
    }
  } by {
    prove every steps in 0..links.size {
      along(links, origin, steps) == orders[0].rows[after(links.size - 1 - steps, links.size)]
    } by {
      goes_round_bytes(block, columns, orders, links, links.size - 1 - steps)
    }
  }
}

proof fn spells_a_byte(block: [u8], columns: [Column], orders: [Order], links: [Link], at: Int) {
  require are_orders(orders, block, columns), are_links(links, columns), 0 <= at < block.size

  spec (size, i) = (links.size, at % links.size)
  claim links.get(along(links, orders[0].rows[0], size - 1 - i))?.byte == block[at]

  goes_round_bytes(block, columns, orders, links, i)
  byte = links[orders[0].rows[after(i, size)]].byte
  prove every k in 0..8 { has_bit(byte, k) == has_bit(block[at], k) } by {
    passes_bits(block, columns, orders, i, k)
    circle.repeats_each_period(block, 8 * size, 8 * i + 7 - k, at / size)
  }
}

proof fn links_give_the_block(
  block: [u8],
  columns: [Column],
  origin: Int,
  links: [Link],
  spelled: [u8],
  bytes: [u8],
) {
  require is_sorted_with_phases(block, columns, origin), are_links(links, columns)
  require spelled.size == links.size, spelled.size > 0, are_spelled(spelled, 0, links, origin)
  require bytes.size == block.size,
    every at in 0..bytes.size { bytes[at] == spelled[at % spelled.size] }
  claim bytes == block

  prove every orders: List<Order> {
    if are_orders(orders, block, columns) and orders[0].rows[0] == origin { bytes == block }
  } by {
    prove every at in 0..bytes.size { bytes[at] == block[at] } by {
      spells_a_byte(block, columns, orders, links, at)
    }
  }
}
