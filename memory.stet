// The persistent memory that a heap lives in, and a simulation of one that can lose power.

pub module

// The power failed during a write. That one word has either its old value or its new one.
pub data PowerCut {}

PowerCut is Shown {
  fn text(self) -> Text { "the power was cut" }
}

// A row of words that survives power loss. Each write is indivisible, and is durable by the time
// that it returns. The size never changes, and a heap only uses addresses below it. A read gives
// the last word that was written there, or doesn't return.
pub port Memory {
  size() readonly -> Size

  // A provider that can't read the word has to stop the program, which is as safe as a power cut.
  // It must never guess. A guess looks like a real word, and can make a compaction discard records
  // for good, with no error.
  read(at: Size) readonly -> u64

  write(at: Size, word: u64) fails PowerCut

  // Says that a word may be read soon. It's free to do nothing, and `at` may be out of range.
  prefetch(at: Int) readonly
}

pub type SimulatedMemory {
  pub readonly words: List<u64>,
  pub readonly writes: Size = 0,  // How many writes have landed.
  cut_at: Int = Int.max_value(),  // The power is off once `writes` has reached this.
}

// Returns a memory of `size` words, all zero.
pub fn SimulatedMemory.new(size: Size) -> SimulatedMemory {
  SimulatedMemory.of(List.filled(size, u64(0)))
}

// Returns a memory that starts with the given contents.
pub fn SimulatedMemory.of(take words: List<u64>) -> SimulatedMemory { SimulatedMemory { words } }

// Turns the power on for just `count` more writes. The last of them lands, but fails with PowerCut,
// as its caller wouldn't live to see it return. Later ones fail and change nothing.
pub fn SimulatedMemory.cut_power_after(edit self, count: Size) { @cut_at = @writes + count }

// Turns the power on, and cancels any cut that's still to come.
pub fn SimulatedMemory.restore_power(edit self) { @cut_at = Int.max_value() }

pub SimulatedMemory is Memory {
  fn size(self) -> Size { @words.size }
  fn read(self, at: Size) -> u64 { @words.get(at) else no_such_word() }
  fn prefetch(self, at: Int) { @words.prefetch(at) }

  fn write(edit self, at: Size, word: u64) fails PowerCut {
    if @writes >= @cut_at { fail PowerCut {} }
    if at >= @words.size { no_such_word() }
    @words[at] = word
    @writes += 1
    if @writes == @cut_at { fail PowerCut {} }
  }
}

fn no_such_word() -> never { panic("the address is outside the memory") }
