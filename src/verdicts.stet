// The finding that puts a case's members in quarantine.
import server/store
import ./cases { Case }
import ./policy { Allowance }

pub type Verdict { pub readonly case: Case }
  // Case's own claims say what a strike stands for.
  // allow(slow-guard): there are only as many strikes as the operator allows retries
  claim any first in @case.strikes {
    any second in @case.strikes { first.worker != second.worker }
  }

pub Verdict is store.Row

// Returns none while the case has retries left.
pub fn judge(case: Case, allowance: Allowance) -> Verdict? {
  claim (result is not none) == (case.strikes.size >= allowance)
  claim if result is some(verdict) { verdict.case == case }

  if case.strikes.size >= allowance { Verdict { case } } else { none }
}

// What an operator can do with quarantined messages.
pub type Disposal =
  | release  // They go back in the queue with a clean record, unless they've been replaced.
  | discard  // They're deleted.
