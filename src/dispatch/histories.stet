// An answered job's history is its trail and its replies. That's kept for as long as its answer is,
// since a dispute needs it.
part of dispatch

// Ends a job that has been answered. Its history stays until `forget`.
pub fn Dispatch.settle(edit self, number: JobNumber) {
  trail = @open_job(number).trail
  replies = @conversation(number)?.without_open_questions()
  @end(number)
  if not trail.is_empty() { @trails.put(number, packed.pack(trail)) }
  if replies is some(conversation) { @conversations.put(number, conversation) }
}

pub fn Dispatch.trail_of(self, answered: JobNumber) -> List<Visit> {
  trail = @trails.get(answered) else return []
  packed.unpack<List<Visit>>(trail)
}

pub fn Dispatch.forget(edit self, answered: [JobNumber]) {
  for number in answered {
    @trails.remove(number)
    @conversations.remove(number)
  }
}

// An earlier release's DELETE listed its answered jobs, and may have left some to be forgotten.
pub fn Dispatch.has_discarded(self) -> Bool { @discarded.size() > 0 }

pub fn Dispatch.forget_discarded(edit self, max_lists: Size) {
  for (first, numbers) in @discarded.all().limit(max_lists).to_list() {
    @forget(numbers)
    @discarded.remove(first)
  }
}
