// Groups of changes, in a plant that keeps a list of waiting batches and a list of finished ones.

import compactor { Change, PersistentHeap, Record, Refusal }
import compactor/memory { Memory, PowerCut, SimulatedMemory }
import ./helpers { expect_no_writes, open_with_one_write_at_each_start }
import ./plant { Handles, batch_numbers, batch_recipe, find_handles, finished, new_plant, waiting }

with Memory = SimulatedMemory.new(70)

data View { waiting: List<u64>, finished: List<u64>, recipe: List<u64> }

const at_first = View { waiting: [104, 105], finished: [103], recipe: [845, 45] }
const moved = View { waiting: [105], finished: [104, 103], recipe: [845, 45] }

// Reads the plant, and checks that the handles still work.
fn view(heap: PersistentHeap, handles: Handles) -> View {
  batches = [handles.batch_103, handles.batch_104, handles.batch_105]
  expect batches.map(batch => heap.word(batch, 0)) == [103, 104, 105]
  expect batches.all(batch => heap.link(batch, batch_recipe) == handles.recipe)
  recipe = heap.words(handles.recipe)
  View {
    waiting: batch_numbers(heap, waiting, recipe),
    finished: batch_numbers(heap, finished, recipe),
    recipe,
  }
}

fn expect_refused(edit heap: PersistentHeap, changes: [Change], refusal: Refusal) {
  expect_no_writes(() => {
    expect heap.apply(changes) fails Refusal(found) and found == refusal
  })
}

test "a batch moves from one list to the other, and a later group drops it" {
  var heap = new_plant()
  (second, handles, writes_before) = (PersistentHeap.open(), find_handles(heap), Memory.writes)
  heap.apply(handles.move())
  expect Memory.writes - writes_before <= 16 and heap.free_words() == 43
  expect view(heap, handles) == moved and view(second, handles) == moved

  heap.apply([:set_link(handles.root, finished, none), :set_word(handles.batch_105, 0, 106)])
  expect heap.compact() == 14 and heap.free_words() == 57
  expect batch_numbers(heap, waiting) == [106] and batch_numbers(heap, finished).is_empty()
}

test "three changes need eight free words, and give them back" {
  with Memory = SimulatedMemory.new(35) {
    var heap = new_plant()
    handles = find_handles(heap)
    heap.apply(handles.move())
    expect view(heap, handles) == moved and heap.free_words() == 8
  }

  with Memory = SimulatedMemory.new(34) {
    var heap = new_plant()
    expect_refused(edit heap, find_handles(heap).move(), :full)
  }
}

test "a full memory takes a group of one change or none" with Memory = SimulatedMemory.new(27) {
  var heap = new_plant()
  handles = find_handles(heap)
  expect_no_writes(() => heap.apply([]))
  heap.apply([:set_word(handles.recipe, 0, 860)])
  heap.apply([:set_link(handles.root, finished, none)])
  expect view(heap, handles) == View { ..at_first, finished: [], recipe: [860, 45] }
  expect_refused(edit heap, [:set_word(handles.recipe, 0, 870); 2], :full)
}

test "a group doesn't compact to make room" with Memory = SimulatedMemory.new(29) {
  var heap = new_plant()
  expect_refused(edit heap, find_handles(heap).move(), :full)
  heap.compact()
  expect heap.apply(find_handles(heap).move()) succeeds
}

test "the first bad change is reported, wherever it stands, even in a full memory" {
  with Memory = SimulatedMemory.new(each(27, 70)) {
    var heap = new_plant()
    stale = find_handles(heap)
    heap.compact()
    _ = heap.allocate([], [0; 5])  // This takes back the words that were freed.
    fresh = find_handles(heap)
    bad: List<(Change, Refusal)> = [
      (:set_word(fresh.recipe, 2, 1), :out_of_range),
      (:set_word(fresh.recipe, -1, 1), :out_of_range),
      (:set_link(fresh.recipe, 0, none), :out_of_range),
      (:set_link(fresh.root, 2, stale.batch_105), :out_of_range),
      (:set_link(fresh.root, waiting, stale.batch_105), :stale_record),
      (:set_link(stale.root, waiting, none), :stale_record),
      (:set_word(stale.recipe, 2, 1), :stale_record),
    ]

    (change, refusal) = bad[each(0..bad.size)]
    expect_refused(edit heap, [change], refusal)

    var changes = fresh.move()
    changes.insert(each(0..=3), change)
    expect_refused(edit heap, changes, refusal)
    for (later, _) in bad { expect_refused(edit heap, changes + [later], refusal) }
  }
}

test "a stale heap is reported first, even for an empty group" {
  with Memory = SimulatedMemory.new(28) {
    var heap = new_plant()
    handles = find_handles(heap)
    var second = PersistentHeap.open()
    _ = second.allocate([], [])
    expect_refused(edit heap, [], :stale_heap)
    expect_refused(edit heap, [:set_word(handles.recipe, 2, 1)], :stale_heap)
    expect_refused(edit heap, handles.move(), :stale_heap)
  }
}

const moved_and_changed = View { ..moved, recipe: [860, 50] }

fn Handles.move_and_change(self) -> List<Change> {
  @move() + [:set_word(@recipe, 0, 860), :set_word(@recipe, 1, 50)]
}

// Applies the group, and returns whether the power was cut.
fn is_cut(edit heap: PersistentHeap, changes: [Change]) -> Bool {
  heap.apply(changes) catch PowerCut(_) { return true }
  false
}

// A group of five changes makes at most 24 writes, and its recovery has no more to make.
const most_starts = 25

test "a group that's cut at any write gives all of its changes or none, also after a compaction" {
  var chip = SimulatedMemory.new(70)
  (is_compacted, writes) = (each(false, true), each(0..=25))
  (handles, was_cut) = with Memory = edit chip {
    var heap = new_plant()
    if is_compacted { expect heap.compact() == 6 }
    found = find_handles(heap)
    Memory.cut_power_after(writes)
    (found, is_cut(edit heap, found.move_and_change()))
  }

  expect writes <= 24 or not was_cut

  recovered = open_with_one_write_at_each_start(edit chip, most_starts)
  with Memory = edit chip {
    shown = view(recovered, handles)
    expect shown == moved_and_changed or was_cut and shown == at_first
    expect recovered.free_words() == if is_compacted { 49 } else { 43 }
    expect_no_writes(() => { expect view(PersistentHeap.open(), handles) == shown })
  }
}

test "the last change to a word wins, and the group never undoes a later one" {
  var chip = SimulatedMemory.new(70)
  var heap = with Memory = edit chip { new_plant() }
  recipe = with Memory = edit chip { find_handles(heap).recipe }
  changes: List<Change> = [
    :set_word(recipe, 0, 900),
    :set_word(recipe, 1, 50),
    :set_word(recipe, 0, 860),
  ]

  chip.cut_power_after(each(0..=17))
  was_cut = with Memory = edit chip { is_cut(edit heap, changes) }

  heap = open_with_one_write_at_each_start(edit chip, most_starts)
  with Memory = edit chip {
    expect heap.words(recipe) == [860, 50] or was_cut and heap.words(recipe) == [845, 45]
    heap.set_word(recipe, 0, 870)
    expect PersistentHeap.open().word(recipe, 0) == 870
  }
}

fn view_unless_stale(heap: PersistentHeap, handles: Handles) -> View? {
  _ = heap.words(handles.recipe) catch Refusal.stale_heap { return none }
  view(heap, handles)
}

test "heaps that were open at a cut show no part of the group, and a format discards it" {
  var heap = new_plant()
  (second, handles) = (PersistentHeap.open(), find_handles(heap))
  Memory.cut_power_after(each(0..=25))
  _ = is_cut(edit heap, handles.move_and_change())
  Memory.restore_power()

  shown = view_unless_stale(heap, handles)
  expect shown is none or shown == at_first or shown == moved_and_changed
  expect view_unless_stale(second, handles) == shown

  if each(false, true) {
    recovered = view(PersistentHeap.open(), handles)
    expect shown is none or shown == recovered
    expect view(heap, handles) == recovered and view(second, handles) == recovered
  }

  _ = PersistentHeap.format(1)
  formatted = PersistentHeap.open()
  expect formatted.link(formatted.root(), 0) is none and formatted.free_words() == 65
  expect formatted.words(handles.root) fails Refusal.stale_record
}

type Call = set_word | apply | allocate | compact

fn Call.make(self, edit heap: PersistentHeap, recipe: Record) {
  match self {
    :set_word => heap.set_word(recipe, 0, 870)
    :apply => heap.apply([:set_word(recipe, 0, 870); 2])
    :allocate => _ = heap.allocate([], [870; 12])
    :compact => heap.compact()
  }
}

test "what a heap does after a cut in a group is refused, or is still there after recovery" {
  var first = new_plant(), second = PersistentHeap.open()
  handles = find_handles(first)
  Memory.cut_power_after(each(0..=25))
  _ = is_cut(edit first, handles.move_and_change())
  Memory.restore_power()

  edit heap = if each(false, true) { first } else { second }
  call = each(Call.all)
  var shown = view_unless_stale(heap, handles) else {
    expect_no_writes(() => {
      expect call.make(edit heap, handles.recipe) fails Refusal.stale_heap
    })

    return
  }

  call.make(edit heap, handles.recipe)
  if call is :set_word | :apply { shown.recipe[0] = 870 }
  reopened = PersistentHeap.open()
  expect batch_numbers(reopened, waiting, shown.recipe) == shown.waiting
  expect batch_numbers(reopened, finished, shown.recipe) == shown.finished
}

// That version reads nothing past the records, and calls a status with both top bits set damaged.
test "the version before groups finds a memory that it could have written, or reports damage" {
  var heap = new_plant()
  handles = find_handles(heap)
  before = copy Memory.words[..27]
  after = with Memory = SimulatedMemory.of(copy before) {
    for change in handles.move_and_change() { heap.apply([change]) }
    copy Memory.words
  }

  Memory.cut_power_after(each(0..=25))
  was_cut = is_cut(edit heap, handles.move_and_change())
  found = copy Memory.words[..27]
  expect found == after or was_cut and (found == before or found[1] >> 62 == 3)

  var chip = SimulatedMemory.of(Memory.words)
  _ = open_with_one_write_at_each_start(edit chip, most_starts)
  expect chip.words[..27] == before or chip.words[..27] == after
}

test "a group of 10,000 changes fits in 20,003 free words, and survives cuts" {
  with Memory = SimulatedMemory.new(30_009) {
    zeros = List.filled(10_000, u64(0))
    var heap = PersistentHeap.format(1)
    record = heap.allocate([], zeros)
    heap.set_link(heap.root(), 0, record)

    changes = List.filled_by(10_000, index => Change.set_word(record, index, u64(index + 1)))
    writes = each(1, 10_000, 20_000, 25_000, 30_000, 40_005)
    Memory.cut_power_after(writes)
    was_cut = is_cut(edit heap, changes)
    Memory.restore_power()
    expect writes <= 40_004 or not was_cut

    heap = PersistentHeap.open()
    words = heap.words(record)
    expect words == List.filled_by(10_000, index => u64(index + 1)) or was_cut and words == zeros
    expect heap.free_words() == 20_003
  }
}
