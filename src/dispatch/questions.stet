// The conversations about jobs, and the questions that each clerk has yet to reply to.
part of dispatch

data QuestionIndexes { open: store.Index<(Text, JobNumber, Int)> }

QuestionIndexes is store.Indexes<JobNumber, Conversation> {
  fn add_keys(edit self, number: JobNumber, conversation: Conversation) {
    for question in conversation.open_questions() {
      @open.add((conversation.clerk, number, question))
    }
  }
}

pub fn Dispatch.conversation(self, number: JobNumber) -> Conversation? {
  @conversations.get(number)
}

pub fn Dispatch.set_conversation(edit self, number: JobNumber, take conversation: Conversation) {
  @conversations.put(number, conversation)
}

pub fn Dispatch.reply(edit self, clerk: Str, id: QuestionId, text: Remark) {
  claim if succeeds { @is_replied(old self, clerk, id, text) }

  (number, question) = id
  var conversation = @conversations.get(number) else fail Refusal.stale
  if conversation.clerk != clerk { fail Refusal.stale }
  conversation.reply(question, text)
  @conversations.put(number, conversation)
}

// Returns the open questions about the oldest jobs first.
pub fn Dispatch.questions_for(self, clerk: Str, limit: Size) -> List<QuestionId> {
  rows = @conversations.all_by(it => it.open).under(clerk).limit(limit)
  rows.map(row => (row.key(), row.walk_key().2))
}

pub fn Dispatch.is_open_question(self, clerk: Str, id: QuestionId) -> Bool {
  @conversations.count_by(it => it.open, (clerk, id.0, id.1)) > 0
}

pub fn Dispatch.progress(self, number: JobNumber) -> Progress {
  @conversations.read(number, conversation => conversation.progress()) else []
}

// ## Terms for claims

pub spec fn Dispatch.is_replied(
  self,
  before: Dispatch,
  clerk: Str,
  id: QuestionId,
  text: Remark,
) -> Bool {
  was = before.conversations.row(id.0) else return false
  now = @conversations.row(id.0) else return false
  was.clerk == clerk and now.is_replied(was, id.1, text)
}
