// Decides where a job goes.
import bytes { Bytes }
import ./values { Code }

pub data Claim { specialist: Text, prefix: Code }

// Someone had a job under this code, and passed it on by a recode or a split.
pub data Visit { name: Text, code: Code }

pub Visit is Bytes

// Each specialist has a desk, and the supervisors share one.
pub type Desk = specialist(Text) | supervisor

pub fn route(claims: [Claim], code: Code, trail: [Visit]) -> Desk? {
  // A job waits only if nobody's prefix matches.
  claim (result is none) == not claims.any(each => code.starts_with(each.prefix))

  // **Matching.** It goes to no specialist but the most specific match.
  claim if result is some(:specialist(name)) {
    any best in claims {
      best.specialist == name and is_best_match(best, claims, code)
    }
  }

  // **Returns.** It never goes back to someone under the same code, and a supervisor is troubled
  // only if it would have.
  claim if result is some(:specialist(name)) { not has_seen(trail, name, code) }
  claim if result is some(:supervisor) {
    any best in claims {
      is_best_match(best, claims, code) and has_seen(trail, best.specialist, code)
    }
  }

  matches = claims.filter(each => code.starts_with(each.prefix))
  longest = matches.max_by(each => each.prefix.size) else return none
  if is_return(trail, longest.specialist, code) { return :supervisor }
  :specialist(longest.specialist)
}

pub fn is_return(trail: [Visit], name: Str, code: Code) -> Bool { trail.has(Visit { name, code }) }

spec fn is_best_match(best: Claim, claims: [Claim], code: Code) -> Bool {
  code.starts_with(best.prefix) and every other in claims {
    if code.starts_with(other.prefix) { other.prefix.size <= best.prefix.size }
  }
}

pub spec fn has_seen(trail: [Visit], name: Str, code: Code) -> Bool {
  any visit in trail { visit.name == name and visit.code == code }
}
