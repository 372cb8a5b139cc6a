// One line of an invoice, with the parts that it's been split into and their answers. Other modules
// can't write a Line's fields, so the claims here hold for every line in the relay.
import bytes { Bytes }
import ./refusal { Refusal }
import ./values { Code, Goods, JobNumber, Remark }

pub const max_parts = 20

// `version` is the version of the line that its author was shown.
pub data Answer { version: Int, author: Text, text: Remark }

pub data Part { job: JobNumber, goods: Goods, answer: Answer? = none }

pub fn Part.is_answered_under(self, code: Code) -> Bool {
  @answer is not none and @goods.code == code
}

// A share of a part, along with the job that's to ask about it.
pub data Share { job: JobNumber, goods: Goods }

pub type Line {
  pub readonly version: Int,
  pub readonly goods: Goods,  // as the clerk entered them
  pub readonly parts: List<Part>,
  padding: Text = "",
}
  // **Splits.** The parts always add up to what the clerk entered.
  claim @parts.sum(part => part.goods.quantity.units) == @goods.quantity.units
  claim @parts.sum(part => part.goods.value.units) == @goods.value.units

  // **Versions.** A line never holds an answer to another version.
  claim every part in @parts {
    if part.answer is some(answer) { answer.version == @version }
  }

pub Line is Bytes

pub fn Line.new(goods: Goods, job: JobNumber) -> Line {
  claim result.version == 1 and result.goods == goods and result.parts == [Part { job, goods }]

  Line { version: 1, goods, parts: [Part { job, goods }] }
}

// Starts a new version, which is whole and unanswered.
pub fn Line.amend(edit self, goods: Goods, job: JobNumber) {
  claim @version == old @version + 1
  claim @goods == goods and @parts == [Part { job, goods }]

  @version += 1
  @goods = goods
  @parts = [Part { job, goods }]
  @padding = ""
}

pub fn Line.answer(edit self, job: JobNumber, answer: Answer) {
  // An answer is taken exactly when it's to this version, and its part has none yet.
  spec is_wanted = (old @parts).any(part => part.job == job and part.answer is none)

  claim succeeds == (answer.version == old @version and is_wanted)
  claim if succeeds {
    @parts.any(part => part.job == job and part.answer == answer)
  }

  claim @version == old @version and @goods == old @goods
  claim every part in old @parts { part.answer is none or @parts.has(part) }

  // That part gains the answer, and every other part stays as it was, answered or not.
  claim if fails { @parts == old @parts }
  claim if succeeds {
    (old self).place_of(job) is some(at)
      and @parts == (old @parts).with_item_at(at, Part { ..(old @parts)[at], answer })
  }

  if answer.version != @version { fail Refusal.stale }
  index = @find_unanswered(job)
  @parts[index].answer = answer
  if @is_answered() { @padding = "" }
}

// Has the part at `index` wait for a new job's answer.
pub fn Line.withdraw_answer(edit self, index: Int, job: JobNumber) {
  require 0 <= index < @parts.size

  claim @version == old @version and @goods == old @goods
  claim @parts == (old @parts).with_item_at(index, Part { job, goods: (old @parts)[index].goods })

  @parts[index] = Part { job, goods: @parts[index].goods }
  @padding = padding_for(@parts)
}

// Puts shares in place of an unanswered part. A recode is a division into one share.
pub fn Line.divide(edit self, job: JobNumber, shares: [Share]) {
  // Any division that adds up and fits is accepted.
  spec fits = (old @parts).size - 1 + shares.size <= max_parts
  spec target = (old @parts).first_where(part => part.job == job and part.answer is none)

  claim succeeds
    == (fits
      and target is some(part)
      and shares.sum(share => share.goods.quantity.units) == part.goods.quantity.units
      and shares.sum(share => share.goods.value.units) == part.goods.value.units)
  claim @version == old @version and @goods == old @goods
  claim every part in old @parts { part.answer is none or @parts.has(part) }
  claim if succeeds { @is_division_of(old self, job, shares) } else { @parts == old @parts }

  index = @find_unanswered(job)
  if @parts.size - 1 + shares.size > max_parts { fail Refusal.over_quota }

  whole = @parts[index].goods
  new_parts = shares.map(share => Part { job: share.job, goods: share.goods })
  if new_parts.sum(part => part.goods.quantity.units) != whole.quantity.units
      or new_parts.sum(part => part.goods.value.units) != whole.value.units {
    fail Refusal.unbalanced
  }

  @parts = @parts[..index] + new_parts + @parts[index + 1..]
  @padding = padding_for(@parts)
}

// The store only packs a row of up to 1 KB. An answer that took a line of several parts past that
// would multiply the memory that it takes, and be refused when that's full. So while such a line
// waits for answers, it's kept too large to pack.
fn padding_for(parts: [Part]) -> Text {
  if parts.size > 1 { " ".repeat(1_024) } else { "" }
}

pub fn Line.is_answered(self) -> Bool { @parts.all(part => part.answer is not none) }

fn Line.find_unanswered(self, job: JobNumber) -> Int {
  @parts.find_where(part => part.job == job and part.answer is none) else fail Refusal.stale
}

// ## Terms for claims

// The shares have taken the place of the job's part, in order and unanswered, and that's all.
pub spec fn Line.is_division_of(self, was: Line, job: JobNumber, shares: [Share]) -> Bool {
  at = was.place_of(job) else return false
  added = shares.map(share => Part { job: share.job, goods: share.goods, answer: none })
  @version == was.version
    and @goods == was.goods
    and @parts == was.parts[..at] + added + was.parts[at + 1..]
}

// The position of the part that's waiting for this job's answer.
spec fn Line.place_of(self, job: Int) -> Int? {
  @parts.find_where(part => part.job == job and part.answer is none)
}

pub spec fn Line.awaits(self, job: Int) -> Bool {
  any part in @parts { part.job == job and part.answer is none }
}

// No two unanswered parts are waiting for the same job.
pub spec fn Line.has_distinct_jobs(self) -> Bool {
  every i, first in @parts {
    every j, second in @parts {
      if i != j and first.answer is none and second.answer is none { first.job != second.job }
    }
  }
}
