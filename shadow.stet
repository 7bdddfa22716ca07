// Lets claims say what the memory holds. The prover knows nothing about the words behind a port, so
// the heap reads and writes through a Shadow, which follows each write in a copy of the memory.
//
// That copy is only for proofs, and a Shadow has no size at run time. A function's claims are
// proved for every Shadow that it could be given, and so for the one that matches the real memory.

import ./group { Write }
import ./layout { Address, Status }
import ./memory { Memory }
import ./plan { Plan }
import ./progress
import ./snapshot { Image, Snapshot }

pub spec data Count { value: Int }

pub unique type Shadow {
  pub readonly image: ProofOnly<Image>,        // What the memory holds now.
  pub readonly original: ProofOnly<Snapshot>,  // The heap at the latest `start_from`.
  pub readonly plan: ProofOnly<Plan>,          // The latest group of changes.
  pub readonly writes: ProofOnly<Count>,       // How many writes have landed.
  cut_write_lands: ProofOnly<Bool>,            // A write that's cut may have landed or not.
}

// All that the proofs assume of a memory: each read gives the last word that was written there.
pub spec fn reads_agree() -> Bool {
  every Shadow.read(shadow, at) returned word { word == shadow.image.word(at) }
}

// Any value would do here, since none of it is built.
pub fn Shadow.new() -> Shadow {
  spec image = Image { words: SpecMap<Int, u64>() }
  spec heap = Snapshot { image, epoch: 0, top: 0 }
  Shadow {
    image: proof_only(image),
    original: proof_only(heap),
    plan: proof_only(Plan { heap, writes: [] }),
    writes: proof_only(Count { value: 0 }),
    cut_write_lands: proof_only(false),
  }
}

// The heap that the memory holds, if its status is this idle one.
pub spec fn Shadow.snapshot(self, status: Status) -> Snapshot {
  Snapshot { image: @image, epoch: status.epoch, top: status.top }
}

// The writes that have landed, and the most that are still needed. This never grows.
pub spec fn Shadow.most_compaction_writes(self, heap: Snapshot) -> Int {
  @writes.value + progress.writes_left(heap, @image)
}

// The same, for a group.
pub spec fn Shadow.most_group_writes(self) -> Int { @writes.value + @plan.writes_left(@image) }

// Takes the heap that the memory holds now as the original, which is the heap that the claims on
// walking, marking and moving records are about. So this is called before a compaction, and again
// after one, or after any recovery, for the walk that finds the records of the resulting heap.
pub fn Shadow.start_from(edit self, status: Status, held: [Address] = []) {
  claim identical(@original, Snapshot { ..(old self).snapshot(status), held })

  @original = proof_only(Snapshot { ..@snapshot(status), held })
}

// Takes these writes as the group that's to be made to the heap that the memory holds now.
pub fn Shadow.start_group(edit self, status: Status, writes: [Write]) {
  claim identical(@plan, Plan { heap: (old self).snapshot(status), writes })

  @plan = proof_only(Plan { heap: @snapshot(status), writes })
}

pub fn Shadow.read(self, at: Size) -> u64 {
  claim Memory.read(at) returned result

  Memory.read(at)
}

pub fn Shadow.write(edit self, at: Size, word: u64) {
  claim Memory.write(at, word) called and Memory.write.calls.size == 1
  claim succeeds == Memory.write returned _
  claim if succeeds or @cut_write_lands {
    identical(@image, (old @image).after_write(at, word)) and @writes.value == old @writes.value + 1
  } else {
    identical(@image, old @image) and @writes == old @writes
  }

  spec image = @image.after_write(at, word)
  spec writes = Count { value: @writes.value + 1 }
  @image = proof_only(if @cut_write_lands { image } else { @image })
  @writes = proof_only(if @cut_write_lands { writes } else { @writes })
  Memory.write(at, word)
  @image = proof_only(image)
  @writes = proof_only(writes)
}

// Skips a write that has already landed. Work that's repeated after a cut then costs no writes, so
// even a start that lasts for just one write gets further than the last.
pub fn Shadow.write_if_changed(edit self, at: Size, word: u64) {
  if @read(at) != word { @write(at, word) }
}
