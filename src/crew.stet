// Shares the forks of a length among idle cores.
//
// On a large circle, looking forks up is mostly waiting for memory, which several cores can do at
// once. Only one can use the channel. So two crews take turns: while one's choices go through the
// channel, the other's hands finish their last pages and look up the next.
part of enumerate

import parallel

// It pays from this many bits in the circle, and this many forks in a length.
pub const large = 12 << 20
const many = 2048

const crew_size = 4

// The most forks that a hand takes at once, so that what it finds stays in the cache.
const handful = 8192

// With fewer choices than this, the channel is done before another core could start.
const worth_a_core = 256

// The first `finished` pages have been extended into `longer`.
data Hand {
  longer: Longer,
  pages: List<Page> = [],
  scratch: List<Scratch> = [],
  finished: Size = 0,
}

data Crew { hands: List<Hand> = [] }

data Crews { working: Crew = Crew {}, passing: Crew = Crew {} }

// Goes through all of a length's pages, and returns how many counts were written.
fn Crews.share_length<S: Side, C: Channel>(
  edit self,
  edit side: S,
  edit channel: C,
  edit pages: List<Page>,
  edit longer: Longer,
  length: Size,
  level: ProofOnly<Level>,
  edit done: ProofOnly<List<Step>>,
) -> Size {
  proved require is_on(level, done, side.known(), S.is_sender()) and longer.is_empty()
  proved require done.is_empty() and has_stack(level, pages) and on_stack(pages) == level.forks
  proved require @are_idle() and (not level.is_given or C.is_encoder())
  claim is_on(level, done, side.known(), S.is_sender()) and holds(longer, level, done)
  claim pages.is_empty() and level.after(done).left().is_empty() and @are_idle()
  claim result <= done.size

  proof levels.forks_are_few(level, level.column)
  proof idle_has_no_forks(@working.hands)
  proof idle_has_no_forks(@passing.hands)
  var written: Size = 0
  while not (pages.is_empty() and @working.is_idle() and @passing.is_idle()) {
    invariant @working.is_for(level, true) and @passing.is_for(level, false)
    invariant written <= done.size + in_hands(@working.hands).size

    // The forks that are left are in the same order as on one core.
    invariant level.after(done).left()
      == in_hands(@working.hands) + in_hands(@passing.hands) + on_stack(pages)
    decreases 3 * on_stack(pages).size
      + 2 * in_hands(@passing.hands).size
      + in_hands(@working.hands).size

    proof busy_has_forks(@working.hands, level, true)
    proof busy_has_forks(@passing.hands, level, false)
    edit working = @working
    edit passing = @passing
    choices = passing.choices(level)
    written += choices
    if choices >= worth_a_core and not (pages.is_empty() and working.is_idle()) {
      _ = parallel.both_complete(
        () => passing.pass(edit channel, length, level),
        () => working.work(edit side, edit pages, edit longer, level, edit done),
      )
    } else {
      passing.pass(edit channel, length, level)
      working.work(edit side, edit pages, edit longer, level, edit done)
    }

    swap(edit working, edit passing)
  }

  proof idle_has_no_forks(@working.hands)
  proof idle_has_no_forks(@passing.hands)
  written
}

fn Crew.is_idle(self) -> Bool { @hands.all(hand => hand.pages.is_empty()) }

fn Crew.choices(self, level: ProofOnly<Level>) -> Size {
  proved require @is_for(level, false) and in_hands(@hands).size <= counts.max_bits
  claim never panics
  claim result <= in_hands(@hands).size

  var choices = 0
  for number, hand in @hands {
    invariant 0 <= choices <= in_hands(@hands[..number]).size

    proof hands_split(@hands, number)
    for at in 0..hand.pages.size {
      invariant 0 <= choices <= in_hands(@hands[..number]).size + in_pages(hand.pages[..at]).size

      proof pages_split(hand.pages, at)
      proof choices_are_few(level, hand.pages[at], hand.scratch[at])
      choices += hand.scratch[at].choices.size
    }
  }

  choices
}

fn Crew.pass<C: Channel>(edit self, edit channel: C, length: Size, level: ProofOnly<Level>) {
  proved require @is_for(level, false) and (not level.is_given or C.is_encoder())
  claim never panics
  claim @is_for(level, true) and in_hands(@hands) == in_hands(old @hands)

  for number in 0..@hands.size {
    invariant every i, hand in @hands { hand.is_for(level, i < number) }

    @hands[number].pass(edit channel, length, level)
  }
}

inline fn Hand.pass<C: Channel>(edit self, edit channel: C, length: Size, level: ProofOnly<Level>) {
  proved require @is_for(level, false) and (not level.is_given or C.is_encoder())
  claim never panics
  claim @is_for(level, true) and @pages == old @pages

  for at in 0..@pages.size {
    // Another core wrote them.
    if at == 0 { @scratch[0].choices.prefetch() }
    if at + 1 < @pages.size { @scratch[at + 1].choices.prefetch() }
    @scratch[at].pass(edit channel, length)
  }

  proof hand_is_passed(level, old self, self)
}

// Finishes the pages whose choices have been passed, and looks up some more.
fn Crew.work<S: Side>(
  edit self,
  edit side: S,
  edit pages: List<Page>,
  edit longer: Longer,
  level: ProofOnly<Level>,
  edit done: ProofOnly<List<Step>>,
) {
  proved require is_on(level, done, side.known(), S.is_sender()) and holds(longer, level, done)
  proved require longer.has_empty_tops() and has_stack(level, pages)
  proved require @is_for(level, true)
  proved require in_hands(@hands).is_prefix_of(level.after(done).left())
  claim never panics
  claim is_on(level, done, side.known(), S.is_sender()) and holds(longer, level, done)
  claim done.size == (old done).size + in_hands(old @hands).size
  claim longer.has_empty_tops() and has_stack(level, pages) and @is_for(level, false)
  claim in_hands(@hands) + on_stack(pages) == on_stack(old pages)
  claim (old pages).is_empty() or on_stack(pages).size < on_stack(old pages).size

  @finish(side.known().zeros, level)
  spec hands = @hands
  for number in 0..@hands.size {
    invariant done.size == (old done).size + in_hands(hands[..number]).size

    proof hands_split(hands, number)
    proof part_is_next(
      level,
      old done,
      done,
      in_hands(hands[..number]),
      in_pages(hands[number].pages),
      in_hands(hands[number + 1..]),
    )
    @hands[number].hand_in(edit side, edit longer, level, edit done)
  }

  proof idle_has_no_forks(@hands)
  if pages.is_empty() { return }
  @deal(edit pages, level)
  @look_up(side, level, done)
}

fn Crew.finish(edit self, zeros: Count, level: ProofOnly<Level>) {
  proved require @is_for(level, true) and level.is_at(level.column) and zeros == level.column.zeros
  claim never panics
  claim @is_for(level, true) and in_hands(@hands) == in_hands(old @hands)
  claim every hand in @hands { hand.finished == hand.pages.size }

  if @hands.all(hand => hand.finished == hand.pages.size) { return }
  @hands.parallel_each((_, edit hand) => hand.finish(zeros, level))
  proof same_pages_same_forks(@hands, old @hands)
}

fn Crew.look_up<S: Side>(edit self, side: S, level: ProofOnly<Level>, done: ProofOnly<List<Step>>) {
  proved require is_on(level, done, side.known(), S.is_sender()) and @hands.size <= crew_size
  proved require every hand in @hands { hand.is_dealt(level) }
  claim never panics
  claim @is_for(level, false) and in_hands(@hands) == in_hands(old @hands)

  @hands.parallel_each((_, edit hand) => hand.look_up(side, level, done))
}

// Looks its pages up, and finishes those at the start whose counts are known already.
fn Hand.look_up<S: Side>(edit self, side: S, level: ProofOnly<Level>, done: ProofOnly<List<Step>>) {
  proved require is_on(level, done, side.known(), S.is_sender()) and @is_dealt(level)
  claim never panics
  claim @is_for(level, false) and @pages == old @pages

  for at in 0..@pages.size {
    invariant @pages == old @pages and @scratch.size >= @pages.size and @finished <= at
    invariant every i in 0..at { @scratch[i].is_for(level, @pages[i]) }
    invariant every i in 0..@finished { are_fixed(@scratch[i].choices) }
    invariant holds(@longer, level, @steps(@finished))

    spec before = self
    is_known = @scratch[at].look_up(side, @pages[at], level, done)
    proof same_steps(before, self, @finished)
    if is_known and @finished == at { @finish_page(side.known().zeros, level) }
  }
}

fn Hand.finish(edit self, zeros: Count, level: ProofOnly<Level>) {
  proved require @is_for(level, true) and level.is_at(level.column) and zeros == level.column.zeros
  claim never panics
  claim @is_for(level, true) and @pages == old @pages and @finished == @pages.size

  while @finished < @pages.size { @finish_page(zeros, level) }
}

fn Hand.finish_page(edit self, zeros: Count, level: ProofOnly<Level>) {
  proved require @finished < @pages.size <= @scratch.size
    and holds(@longer, level, @steps(@finished))
  proved require level.is_at(level.column) and zeros == level.column.zeros
  proved require @scratch[@finished].is_for(level, @pages[@finished])
  proved require @scratch[@finished].choices.are_allowed()
  claim never panics
  claim @pages == old @pages and @scratch == old @scratch and @finished == old @finished + 1
  claim holds(@longer, level, @steps(@finished))

  (page, scratch) = (@pages[@finished], @scratch[@finished])
  proof steps_can_extend(level, page, scratch)
  proof extends_steps(@steps(@finished), scratch.steps(page), zeros)
  @longer.extend(page, scratch.visits, scratch.choices, zeros)
  @finished += 1
}

// Has the side learn from its finished pages, and moves their longer forks to the end of the
// others.
fn Hand.hand_in<S: Side>(
  edit self,
  edit side: S,
  edit longer: Longer,
  level: ProofOnly<Level>,
  edit done: ProofOnly<List<Step>>,
) {
  proved require is_on(level, done, side.known(), S.is_sender()) and holds(longer, level, done)
  proved require @is_for(level, true) and @finished == @pages.size
  proved require longer.has_empty_tops() and in_pages(@pages).is_prefix_of(level.after(done).left())
  claim never panics
  claim is_on(level, done, side.known(), S.is_sender()) and holds(longer, level, done)
  claim done.size == (old done).size + in_pages(old @pages).size
  claim longer.has_empty_tops() and @is_empty()

  for at in 0..@pages.size {
    invariant is_on(level, done, side.known(), S.is_sender()) and done == old done + @steps(at)
    invariant done.size == (old done).size + in_pages(@pages[..at]).size

    proof pages_split(@pages, at)
    @scratch[at].teach(edit side, proof_only(@pages[at]), level, edit done)
  }

  proof extends_steps(old done, @steps(@finished), level.column.zeros)
  longer.append(edit @longer)
  while @pages.pop() is some(page) { @longer.recycle(page) }

  @finished = 0
}

// Gives each hand about the same number of the next forks.
fn Crew.deal(edit self, edit pages: List<Page>, level: ProofOnly<Level>) {
  proved require not pages.is_empty() and has_stack(level, pages) and @is_empty()
  claim never panics
  claim has_stack(level, pages) and in_hands(@hands) + on_stack(pages) == on_stack(old pages)
  claim @hands.size <= crew_size and every hand in @hands { hand.is_dealt(level) }
  claim on_stack(pages).size < on_stack(old pages).size

  while @hands.size < crew_size {
    invariant @is_empty()

    @hands.push(Hand { longer: Longer.new() })
  }

  // The last two rounds are evened out, which doesn't take counting the pages before them.
  spec top = pages[pages.size - 1]
  var left = 0
  for at, page in pages.last_items(2 * crew_size * handful / capacity) {
    invariant at <= left <= at * capacity
    invariant at < min(pages.size, 2 * crew_size * handful / capacity) or left >= top.size()

    left += page.size()
  }

  share = left.ceil_div(crew_size * left.ceil_div(crew_size * handful))

  // So at least one page is dealt.
  prove top.size() / 2 <= crew_size * share
  var dealt: Size = 0
  for number in 0..crew_size {
    invariant has_stack(level, pages)
      and in_hands(@hands[..number]) + on_stack(pages) == on_stack(old pages)
    invariant on_stack(pages).size < on_stack(old pages).size
      or pages == old pages and dealt == 0 and (number == 0 or top.size() / 2 > number * share)

    dealt = @hands[number].take_pages(edit pages, dealt, (number + 1) * share, level)
  }
}

// Takes pages until about `until` forks have been dealt in all, and returns how many have.
fn Hand.take_pages(
  edit self,
  edit pages: List<Page>,
  dealt: Size,
  until: Size,
  level: ProofOnly<Level>,
) -> Size {
  proved require @is_empty() and has_stack(level, pages) and until <= 1 << 19
  claim never panics
  claim @is_dealt(level) and has_stack(level, pages) and result <= max(dealt, until + capacity)
  claim in_pages(@pages) + on_stack(pages) == on_stack(old pages)
  claim on_stack(pages).size < on_stack(old pages).size
    or pages == old pages
      and result == dealt
      and (pages.is_empty() or dealt + pages[pages.size - 1].size() / 2 > until)

  var total = dealt
  while pages.last() is some(next) and total + next.size() / 2 <= until {
    invariant has_stack(level, pages)
      and has_stack(level, @pages)
      and total <= max(dealt, until + capacity)

    total += next.size()
    @pages.push(pages.pop() else panic("there's a next page"))
  }

  while @scratch.size < @pages.size { @scratch.push(Scratch.new()) }
  total
}
