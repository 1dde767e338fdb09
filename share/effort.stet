// Limits the work of searching one page, so that no page can use up the finder's time or memory.

// README.md gives this limit, and says what a step is.
pub const max_page_steps = 200_000

pub data TooDense {}

pub type Effort { pub readonly steps: Size }
  claim @steps <= max_page_steps

pub fn Effort.new() -> Effort { Effort { steps: 0 } }

pub fn Effort.spend(edit self, steps: Size) {
  claim fails == (old @steps + steps > max_page_steps)
  claim if succeeds { @steps == old @steps + steps }

  if @steps + steps > max_page_steps { fail TooDense {} }
  @steps += steps
}
