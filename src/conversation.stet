// The questions that have been asked about a job, and the clerk's replies.
import server/store
import ./refusal { Refusal }
import ./values { Remark }

const max_questions = 20

pub data Exchange { asker: Text, question: Remark, reply: Remark? = none }

// Questions are numbered from 1, in the order that they were asked.
pub type Conversation { pub readonly clerk: Text, pub readonly exchanges: List<Exchange> = [] }

pub Conversation is store.Row

// For each question, whether it has a reply.
pub type Progress = List<Bool>

pub fn Conversation.new(clerk: Str) -> Conversation { Conversation { clerk } }

pub fn Conversation.ask(edit self, asker: Str, question: Remark) {
  if @exchanges.size >= max_questions { fail Refusal.over_quota }
  @exchanges.push(Exchange { asker, question })
}

pub fn Conversation.reply(edit self, number: Int, text: Remark) {
  claim if succeeds { @is_replied(old self, number, text) }

  if not @open_questions().has(number) { fail Refusal.stale }
  @exchanges[number - 1].reply = text
}

pub fn Conversation.open_questions(self) -> List<Int> {
  claim every number in result { @is_open(number) }

  var numbers = List<Int>()
  for index, exchange in @exchanges {
    if exchange.reply is none { numbers.push(index + 1) }
  }

  numbers
}

pub fn Conversation.has_question_from(self, name: Str) -> Bool {
  @exchanges.any(exchange => exchange.asker == name)
}

pub fn Conversation.progress(self) -> Progress {
  @exchanges.map(exchange => exchange.reply is not none)
}

// What the clerk has said goes with a job that's passed on, so that nobody has to ask it again.
pub fn Conversation.without_open_questions(self) -> Conversation {
  Conversation {
    clerk: @clerk,
    exchanges: @exchanges.filter(exchange => exchange.reply is not none),
  }
}

// ## Terms for claims

spec fn Conversation.is_open(self, number: Int) -> Bool {
  1 <= number <= @exchanges.size and @exchanges[number - 1].reply is none
}

// That question had no reply and now has this one, and nothing else has changed.
pub spec fn Conversation.is_replied(self, was: Conversation, number: Int, text: Remark) -> Bool {
  if not was.is_open(number) { return false }
  replied = Exchange { ..was.exchanges[number - 1], reply: text }
  @clerk == was.clerk and @exchanges == was.exchanges.with_item_at(number - 1, replied)
}
