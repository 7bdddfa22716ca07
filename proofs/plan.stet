// Why each step of a group leaves a memory that recovery can finish.

part of plan

proof fn writes_are_harmless(plan: Plan, count: Int) {
  require plan.is_well_formed() and 0 <= count <= plan.writes.size
  decreases count

  spec after = Snapshot { ..plan.heap, image: plan.after(count) }
  claim every at in root_at..plan.heap.top {
    after.image.word(at) == plan.heap.image.word(at)
      or plan.heap.is_harmless(at, after.image.word(at))
  }

  if count > 0 { writes_are_harmless(plan, count - 1) }
}

// The heap stays sound, and its records stay where they were.
pub proof fn records_stay(plan: Plan, image: Image, count: Int) {
  require plan.is_well_formed() and 0 <= count <= plan.writes.size and plan.has_made(image, count)

  spec after = Snapshot { ..plan.heap, image }
  claim after.is_sound() and every at: Int { after.is_record(at) == plan.heap.is_record(at) }
  claim image.word(root_at) == plan.heap.image.word(root_at)

  writes_are_harmless(plan, count)
  snapshot.changing_keeps_it_sound(plan.heap, image)
}

// The root's header is the same at every stage.
pub proof fn root_stays(plan: Plan, image: Image) {
  require plan.is_well_formed() and plan.is_under_way(image)
  claim layout.Header.decode(image.word(root_at)) == plan.heap.header(root_at)
  claim not plan.heap.header(root_at).is_gap and plan.heap.end_of(root_at) <= plan.heap.top

  made = plan.writes.size - (layout.entries_left(image.word(plan.heap.top)) else 0)
  records_stay(plan, image, if plan.has_made(image, made) { made } else { made + 1 })
}
