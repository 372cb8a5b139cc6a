// An answered job's history is its trail and its replies. That's kept for as long as its answer is,
// since a dispute needs it.
part of dispatch

// Ends a job that has been answered. Its history stays until `forget`.
pub fn Dispatch.settle(edit self, number: JobNumber) {
  trail = @open_job(number).trail
  replies = @conversation(number)?.without_open_questions()
  @end(number)
  if not trail.is_empty() { @trails.put(number, packed.pack(trail)) }
  if replies is some(conversation) { @conversations.put(number, conversation) }
}

pub fn Dispatch.trail_of(self, answered: JobNumber) -> List<Visit> {
  trail = @trails.get(answered) else return []
  packed.unpack<List<Visit>>(trail)
}

pub fn Dispatch.forget(edit self, answered: JobNumber) {
  @trails.remove(answered)
  @conversations.remove(answered)
}

pub fn Dispatch.has_legacy_erasures(self) -> Bool { @legacy_erasures.size() > 0 }

pub fn Dispatch.finish_legacy_erasures(edit self, max_lists: Size) {
  for (first, numbers) in @legacy_erasures.all().limit(max_lists).to_list() {
    for number in numbers { @forget(number) }
    @legacy_erasures.remove(first)
  }
}
