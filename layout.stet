// The format of a heap in persistent memory.
//
//   word 0     the signature, which says that the memory has been formatted
//   word 1     the status
//   word 2     the cursor, which is only used while records slide
//   word 3...  the records, end to end, of which the first is the root
//
// A record is a header, then its links, and then its data. The status and the cursor are the whole
// journal. Whatever has to change together is packed into one word, so that a cut can't split it.
//
// A group of changes doesn't fit in one word, so while it runs, it has a log just past the records.

must only panic explicitly

pub const signature_at = 0
pub const status_at = 1
pub const cursor_at = 2
pub const root_at = 3

pub const signature: u64 = 0x534c_4944_4552_0001  // "SLIDER", and the format's version.

// What a new or erased chip has in place of the signature. A format that's cut short leaves zeros.
pub fn is_blank(word: u64) -> Bool { word == 0 or word == u64.max_value() }

// An address has to fit in half a word, and so does the one just past the end.
pub const max_words = (1 << 32) - 1

pub type Address = Int where 0 <= it <= max_words
pub type Length = Int where 0 <= it <= max_words

// The memory holds something that a heap would never have written. `at` is only where that was
// noticed, and the wrong word may be another. A bad header, say, makes data look like the next one.
pub data Damaged { at: Int }

Damaged is Shown {
  fn text(self) -> Text { "the heap is damaged (noticed at word {@at})" }
}

fn join(high: Address, low: Address) -> u64 { (u64(high) << 32) | u64(low) }
fn high_half(word: u64) -> Address { Int(word >> 32) }
fn low_half(word: u64) -> Address { Int(word & 0xffff_ffff) }

// A group of changes is unfinished while the phase is :applying. The version from before groups
// calls that phase damage, so it never hands out part of one.
pub type Phase = idle | relinking | sliding | applying

const epoch_count = 1 << 30

// Counts compactions and formats, and wraps around. A compaction counts once it has finished, and a
// format once it has written the status, even if it's then cut.
pub type Epoch = Int where 0 <= it < epoch_count

pub fn next_epoch(epoch: Epoch) -> Epoch { (epoch + 1) % epoch_count }

// The epoch after this many compactions and formats.
spec fn epoch_after(epoch: Epoch, steps: Size) -> Epoch {
  claim result == (epoch + steps) % epoch_count

  if steps == 0 { epoch } else { next_epoch(epoch_after(epoch, steps - 1)) }
}

// An old handle's epoch doesn't come back for 2^30 steps. That number is a promise to callers, so
// it's spelled out here, where a change to `epoch_count` can't shorten it.
claim every epoch: Epoch {
  every steps in 1..1 << 30 { epoch_after(epoch, steps) != epoch }
}

// The records end at `top`.
pub data Status { phase: Phase, epoch: Epoch, top: Address }

pub fn Status.encode(self) -> u64 {
  claim Status.decode(result) == self

  join(Int(@phase) * epoch_count + @epoch, @top)
}

pub fn Status.decode(word: u64) -> Status {
  phase = Phase.all[high_half(word) / epoch_count]
  Status { phase, epoch: high_half(word) % epoch_count, top: low_half(word) }
}

// The words before `to` are in their final places, and those from `from` on are still to be moved.
// The gap between them is free.
pub data Cursor { from: Address, to: Address } where root_at <= to <= from

pub fn Cursor.encode(self) -> u64 {
  claim Cursor.decode(result) == self

  join(@from, @to)
}

pub fn Cursor.decode(word: u64) -> Cursor? {
  (from, to) = (high_half(word), low_half(word))
  if root_at <= to <= from { Cursor { from, to } } else { none }
}

// A record with this many links wouldn't fit in any memory, so the number is free to mark a gap.
const gap_tag = max_words

pub type LinkCount = Int where 0 <= it < gap_tag

// A header counts the links and the plain words that follow it. While a compaction is under way, a
// run of unreachable records becomes one gap, which has a header too.
pub data Header { is_gap: Bool, links: LinkCount, words: Length } where not is_gap or links == 0

pub fn Header.size(self) -> Int { 1 + @links + @words }

pub fn Header.encode(self) -> u64 {
  claim Header.decode(result) == self

  join(if @is_gap { gap_tag } else { @links }, @words)
}

pub fn Header.decode(word: u64) -> Header {
  is_gap = high_half(word) == gap_tag
  Header { is_gap, links: if is_gap { 0 } else { high_half(word) }, words: low_half(word) }
}

// A log starts with a head, which counts the entries that are left. Each entry is an address and
// then the word to write there. They form a stack, so the next write to make is the last entry.
const log_tag = 0x4752_5550  // "GRUP"

pub fn log_head(count: Length) -> u64 {
  claim entries_left(result) == count

  join(log_tag, count)
}

pub fn entries_left(head: u64) -> Length? {
  if high_half(head) == log_tag { low_half(head) } else { none }
}

pub fn entry_at(top: Address, index: Length) -> Size { top + 1 + 2 * index }

// The target of a link that leads nowhere. No record can be at this address.
pub const nowhere = 0

// A link holds two addresses. Even epochs use the low half, and odd ones the high half.
pub fn link_target(link: u64, epoch: Epoch) -> Address {
  if epoch % 2 == 0 { low_half(link) } else { high_half(link) }
}

// Both halves are set, so that a compaction needn't write to a link whose target stays put.
pub fn link_to(target: Address) -> u64 {
  claim every epoch: Epoch { link_target(result, epoch) == target }

  join(target, target)
}

// Sets the half of a link that the next epoch will use.
pub fn with_next_target(link: u64, epoch: Epoch, target: Address) -> u64 {
  // The link leads to the same place until the epoch changes, and to the new one afterward.
  claim link_target(result, epoch) == link_target(link, epoch)
  claim link_target(result, next_epoch(epoch)) == target

  if epoch % 2 == 0 { join(target, low_half(link)) } else { join(high_half(link), target) }
}
