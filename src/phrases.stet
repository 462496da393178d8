// Sorts the anchors of a circle that's too repetitive to sort by comparing them.
part of anchors

import ./rotations

// An anchor's *phrase* runs to the end of the next anchor's window. No phrase begins with another,
// so the anchors are in the same order as the rotations of the circle of phrases.
data Phrase { start: u32, size: u32 }

// Sorts the anchors in time that's near linear, whatever the circle holds.
pub fn sort_by_phrases(circle: Circle) -> Ordered {
  var positions = List<u32>(), found = [u32(0); stride / 2 + lanes.width]
  for at in 0..circle.size by stride {
    count = windows.find(circle, at, edit found)
    positions.extend(found[..count])
  }

  (names, name_count) = name_phrases(circle, positions)
  var buckets = List.filled(anchor_windows.size, List<Trail>())
  for number in rotations.sort(names, name_count) {
    position = positions[number]
    trail_size = if number == 0 { 32 } else { position - positions[number - 1] }
    trail = trail_of(anchor_at(position, trail_size), circle.bits_before(position))
    buckets[Int(windows.bucket_at(circle, position))].push(trail)
  }

  Ordered { buckets, first: positions[0] }
}

// Returns the rank of each anchor's phrase, and how many ranks there are.
fn name_phrases(circle: Circle, positions: [u32]) -> (List<u32>, Size) {
  // A short phrase is only listed once.
  var phrases = List<Phrase>(), short = Map<u64, u32>()
  var names = List.filled(positions.size, u32(0))
  for at, start in positions {
    end = if at + 1 < positions.size {
      Int(positions[at + 1])
    } else {
      Int(positions[0]) + circle.size
    }

    size = end - Int(start) + window_bits
    names[at] = if size <= word_bits {
      short.get_or_insert((circle.word(start) >> (64 - size)) | (u64(1) << size), u32(phrases.size))
    } else {
      u32(phrases.size)
    }

    if names[at] == phrases.size { phrases.push(Phrase { start, size: u32(size) }) }
  }

  order = phrases.sorted_indexes((a, b) => is_before(circle, a, b))
  var ranks = List.filled(phrases.size, u32(0)), rank = u32(0)
  for at in 1..order.size {
    rank += u32(is_before(circle, phrases[order[at - 1]], phrases[order[at]]))
    ranks[order[at]] = rank
  }

  for edit name in names { name = ranks[name] }
  (names, Int(rank) + 1)
}

fn is_before(circle: Circle, first: Phrase, second: Phrase) -> Bool {
  size = Int(min(first.size, second.size))
  shared = circle.shared_bits(first.start, second.start, size)
  shared < size and circle.word(circle.advance(first.start, shared)) >> 63 == 0
}
