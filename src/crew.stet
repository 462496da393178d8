// Shares the forks of a length among idle cores.
//
// On a large circle, looking forks up is mostly waiting for memory, which several cores can do at
// once. Only one can use the channel. So two crews take turns: while one's choices go through the
// channel, the other's hands finish their last pages and look up the next.
part of enumerate

import parallel

// It pays from this many bits in the circle, and this many forks in a length.
pub const large = 12 << 20
const many = 2048

const crew_size = 4

// The most forks that a hand takes at once, so that what it finds stays in the cache.
const handful = 8192

// With fewer choices than this, the channel is done before another core could start.
const worth_a_core = 256

data Scratch { visits: Visits, choices: Choices }

// The first `finished` pages have been extended into `longer`.
data Hand {
  longer: Longer,
  pages: List<Page> = [],
  scratch: List<Scratch> = [],
  finished: Size = 0,
}

data Crew { hands: List<Hand> = [] }

data Crews { working: Crew = Crew {}, passing: Crew = Crew {} }

// Goes through all of a length's pages, and returns how many counts were written.
fn Crews.share_length<S: Side, C: Channel>(
  edit self,
  edit side: S,
  edit channel: C,
  edit pages: List<Page>,
  edit longer: Longer,
  length: Size,
) -> Size {
  var written = 0
  while not (pages.is_empty() and @working.is_idle() and @passing.is_idle()) {
    edit working = @working
    edit passing = @passing
    choices = passing.choices()
    written += choices
    if choices >= worth_a_core and not (pages.is_empty() and working.is_idle()) {
      _ = parallel.both_complete(
        () => passing.pass(edit channel, length),
        () => working.work(edit side, edit pages, edit longer),
      )
    } else {
      passing.pass(edit channel, length)
      working.work(edit side, edit pages, edit longer)
    }

    swap(edit working, edit passing)
  }

  written
}

fn Crew.is_idle(self) -> Bool { @hands.all(hand => hand.pages.is_empty()) }

fn Crew.choices(self) -> Size {
  @hands.sum(hand => hand.scratch[..hand.pages.size].sum(scratch => scratch.choices.size))
}

fn Crew.pass<C: Channel>(edit self, edit channel: C, length: Size) {
  for edit hand in @hands {
    for at in 0..hand.pages.size {
      // Another core wrote them.
      if at == 0 { hand.scratch[0].choices.prefetch() }
      if at + 1 < hand.pages.size { hand.scratch[at + 1].choices.prefetch() }
      _ = pass_page(edit channel, edit hand.scratch[at].choices, length)
    }
  }
}

// Finishes the pages whose choices have been passed, and looks up some more.
fn Crew.work<S: Side>(edit self, edit side: S, edit pages: List<Page>, edit longer: Longer) {
  zeros = side.known().zeros
  for hand in @hands {
    for scratch in hand.scratch[..hand.pages.size] { side.learn(scratch.choices) }
  }

  if @hands.any(hand => hand.finished < hand.pages.size) {
    @hands.parallel_each((_, edit hand) => {
      while hand.finished < hand.pages.size { hand.finish_page(zeros) }
    })
  }

  for edit hand in @hands {
    while hand.pages.pop() is some(page) { hand.longer.recycle(page) }
    longer.append(edit hand.longer)
    hand.finished = 0
  }

  if pages.is_empty() { return }
  @deal(edit pages)
  @hands.parallel_each((_, edit hand) => {
    for at in 0..hand.pages.size {
      edit scratch = hand.scratch[at]
      scratch.visits.look_up(side.known(), hand.pages[at], edit scratch.choices)
      if side.prepare(edit scratch.choices) and hand.finished == at { hand.finish_page(zeros) }
    }
  })
}

fn Hand.finish_page(edit self, zeros: Count) {
  scratch = @scratch[@finished]
  @longer.extend(@pages[@finished], scratch.visits, scratch.choices, zeros)
  @finished += 1
}

// Gives each hand about the same number of the next forks.
fn Crew.deal(edit self, edit pages: List<Page>) {
  while @hands.size < crew_size { @hands.push(Hand { longer: Longer.new() }) }

  // The last two rounds are evened out, which doesn't take counting the pages before them.
  left = pages.last_items(2 * crew_size * handful / capacity).sum(page => page.size())
  share = left.ceil_div(crew_size * left.ceil_div(crew_size * handful))
  var dealt = 0
  for number, edit hand in @hands {
    while pages.last() is some(next) and dealt + next.size() / 2 <= (number + 1) * share {
      dealt += next.size()
      hand.pages.push(pages.pop() else panic("there's a next page"))
    }

    while hand.scratch.size < hand.pages.size {
      hand.scratch.push(Scratch { visits: Visits.new(), choices: Choices.new() })
    }
  }
}
