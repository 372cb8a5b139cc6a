// Which specialist has claimed which prefix. Moving the jobs that a claim affects is left to
// dispatch/desks.stet.
import server/store
import ./refusal { Refusal }
import ./routing { Claim }
import ./values { Code }

const max_per_specialist = 1_000

pub type Claims { owners: store.Table<Text, Text, store.Unsaved, OwnerIndexes> = store.Table() }

pub Claims is store.Tables

data OwnerIndexes { specialist: store.Index<Text> }

OwnerIndexes is store.Indexes<Text, Text> {
  fn add_keys(edit self, _prefix: Text, specialist: Text) { @specialist.add(specialist) }
}

pub fn Claims.new() -> Claims { Claims {} }

pub fn Claims.owner(self, prefix: Code) -> Text? { @owners.get(prefix) }

pub fn Claims.count_of(self, specialist: Str) -> Int {
  @owners.count_by(it => it.specialist, specialist)
}

pub fn Claims.matching(self, code: Code) -> List<Claim> {
  claim every each in result {
    code.starts_with(each.prefix) and @row(each.prefix) == each.specialist
  }

  claim every prefix: Code {
    if code.starts_with(prefix) and @row(prefix) is not none {
      any each in result { each.prefix == prefix }
    }
  }

  var found = List<Claim>()
  for last in 0..code.size {
    prefix = code[..last + 1]
    if @owners.get(prefix) is some(specialist) { found.push(Claim { specialist, prefix }) }
  }

  found
}

pub fn Claims.add(edit self, specialist: Str, prefix: Code) {
  if @owners.has(prefix) { fail Refusal.taken }
  if @count_of(specialist) >= max_per_specialist { fail Refusal.over_quota }
  @owners.insert(prefix, specialist)
}

pub fn Claims.remove(edit self, specialist: Str, prefix: Code) {
  if @owner(prefix) != specialist { fail Refusal.missing }
  @owners.remove(prefix)
}

pub fn Claims.remove_all_of(edit self, specialist: Str) {
  claim every prefix: Code {
    @row(prefix) == if (old self).row(prefix) == specialist { none } else { (old self).row(prefix) }
  }

  prefixes = @owners.all_with_key(it => it.specialist, specialist).keys()
  for done, prefix in prefixes {
    invariant every other: Code {
      @row(other) == if prefixes[..done].has(other) { none } else { (old self).row(other) }
    }

    @owners.remove(prefix)
  }
}

// ## Terms for claims

pub spec fn Claims.row(self, prefix: Code) -> Text? { @owners.row(prefix) }

pub spec fn Claims.is_unclaimed(self, code: Code) -> Bool {
  every prefix: Code {
    if code.starts_with(prefix) { @row(prefix) is none }
  }
}

pub spec fn Claims.has_match(self, name: Text, code: Code) -> Bool {
  any prefix: Code { code.starts_with(prefix) and @row(prefix) == name }
}

pub spec fn Claims.is_longest_match(self, prefix: Code, code: Code) -> Bool {
  code.starts_with(prefix) and every other: Code {
    if code.starts_with(other) and other.size > prefix.size { @row(other) is none }
  }
}

pub spec fn Claims.has_best_match(self, name: Text, code: Code) -> Bool {
  any best: Code { @row(best) == name and @is_longest_match(best, code) }
}
