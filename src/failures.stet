// Finds a breaker's worst single failure without trying every component.
//
// A failure only adds to a breaker's load by cutting a cord whose partner is on that breaker. The
// same cord is cut, with at least as many others, by losing the whole branch that it hangs from,
// just below where its path and the breaker's part. So only those branches need trying. Where each
// rack is on both trees, that's just the other supply.
import ./flow {
  all_read, carried, Cord, flows_through, is_live, is_read, is_upstream, Load, Path, sum_read,
  watts_read,
}
import ./units { Maximum, Watts }
import ./unread { sum_within }

// A failure to try, and the cords that the breaker then carries.
pub data Case { failed: Path, cords: List<Int> }

// Whether `branch` is the first component on `path` that isn't on the way to the breaker.
spec fn is_branch(branch: [Size], path: [Size], breaker: [Size]) -> Bool {
  is_upstream(branch, path)
    and branch.size <= breaker.size
    and branch[branch.size - 1] != breaker[branch.size - 1]
    and every i in 0..branch.size - 1 { branch[i] == breaker[i] }
}

spec fn can_move_to(cord: Cord, breaker: [Size]) -> Bool {
  is_upstream(breaker, cord.partner)
    and any i in 0..min(cord.path.size, breaker.size) { cord.path[i] != breaker[i] }
}

// The first case is that nothing fails, and there's one for each branch that could add load.
pub spec fn are_cases_for(cases: [Case], cords: [Cord], breaker: [Size]) -> Bool {
  cases.size > 0
    and cases[0].failed.size == 0
    and (every case in cases { case.cords == carried(cords, breaker, case.failed) })
    and every cord in cords {
      if can_move_to(cord, breaker) {
        any case in cases { is_branch(case.failed, cord.path, breaker) }
      }
    }
}

fn branch_of(path: [Size], breaker: [Size]) -> Path? {
  claim if result is some(branch) { is_branch(branch, path, breaker) }
  claim if result is none {
    every i in 0..min(path.size, breaker.size) { path[i] == breaker[i] }
  }

  for i in 0..min(path.size, breaker.size) {
    if path[i] != breaker[i] { return copy path[..i + 1] }
  }

  none
}

fn branches_to_try(cords: [Cord], breaker: [Size]) -> List<Path> {
  claim result.size > 0 and result[0].size == 0
  claim every cord in cords {
    if can_move_to(cord, breaker) {
      any branch in result { is_branch(branch, cord.path, breaker) }
    }
  }

  var branches: List<Path> = [[]]
  for cord in cords {
    if flow.feeds(breaker, cord.partner) and branch_of(cord.path, breaker) is some(branch) {
      if not branches.has(branch) { branches.push(branch) }
    }
  }

  branches
}

pub fn cases_for(cords: [Cord], breaker: [Size]) -> List<Case> {
  claim are_cases_for(result, cords, breaker)

  branches_to_try(cords, breaker)
    .map(failed => Case { failed, cords: flow.cords_through(cords, breaker, failed) })
}

spec fn covers(wider: [Size], failed: [Size], cords: [Cord], breaker: [Size]) -> Bool {
  every cord in cords {
    if flows_through(cord, breaker, failed) { flows_through(cord, breaker, wider) }
  }
}

proof fn some_case_covers(cases: [Case], cords: [Cord], breaker: [Size], failed: [Size]) {
  require are_cases_for(cases, cords, breaker)
  claim any case in cases { covers(case.failed, failed, cords, breaker) }

  if cords.first_where(
    cord => flows_through(cord, breaker, failed) and not flows_through(cord, breaker, [])
  ) is some(moved) {
    prove can_move_to(moved, breaker)
    if cases.first_where(case => is_branch(case.failed, moved.path, breaker)) is some(case) {
      prove is_upstream(case.failed, failed)
      prove covers(case.failed, failed, cords, breaker)
    }
  } else {
    prove covers(cases[0].failed, failed, cords, breaker)
  }
}

proof fn covering_is_no_lighter(
  wider: [Size],
  failed: [Size],
  cords: [Cord],
  readings: [Watts?],
  breaker: [Size],
) {
  require covers(wider, failed, cords, breaker)
  claim sum_read(cords, readings, breaker, failed) <= sum_read(cords, readings, breaker, wider)
  claim if all_read(cords, readings, breaker, wider) { all_read(cords, readings, breaker, failed) }
}

proof fn some_case_is_as_bad(
  cases: [Case],
  cords: [Cord],
  readings: [Watts?],
  breaker: [Size],
  failed: [Size],
) {
  require are_cases_for(cases, cords, breaker)
  claim any case in cases {
    sum_read(cords, readings, breaker, failed) <= sum_read(cords, readings, breaker, case.failed)
      and (all_read(cords, readings, breaker, failed)
        or not all_read(cords, readings, breaker, case.failed))
  }

  some_case_covers(cases, cords, breaker, failed)
  if cases.first_where(case => covers(case.failed, failed, cords, breaker)) is some(case) {
    covering_is_no_lighter(case.failed, failed, cords, readings, breaker)
  }
}

// `worst` is the highest load in any case, and `case` is the position of the first that has it.
pub data Outcome { normal: Load, worst: Load, case: Size }

pub fn try_cases(cases: [Case], cords: [Cord], readings: [Watts?], breaker: [Size]) -> Outcome {
  proved require are_cases_for(cases, cords, breaker)

  claim result.normal.known_watts() == sum_read(cords, readings, breaker, [])
  claim (result.normal is :exactly(_)) == all_read(cords, readings, breaker, [])

  // The worst load is that of a real failure, and no other is worse.
  claim result.case < cases.size
    and result.worst.known_watts() == sum_read(cords, readings, breaker, cases[result.case].failed)
  claim every failed: Path {
    sum_read(cords, readings, breaker, failed) <= result.worst.known_watts()
  }

  // It's exact just if no failure could bring in a missing reading.
  claim (result.worst is :exactly(_))
    == every failed: Path { all_read(cords, readings, breaker, failed) }

  normal = flow.total(cases[0].cords, readings)
  var highest = normal.known_watts(), case: Size = 0, is_complete = normal is :exactly(_)
  for i in 1..cases.size {
    invariant case < cases.size
      and highest == sum_read(cords, readings, breaker, cases[case].failed)
    invariant every j in 0..i {
      sum_read(cords, readings, breaker, cases[j].failed) <= highest
    }

    invariant is_complete == every j in 0..i { all_read(cords, readings, breaker, cases[j].failed) }

    load = flow.total(cases[i].cords, readings)
    if load is :at_least(_) { is_complete = false }
    if load.known_watts() > highest {
      highest = load.known_watts()
      case = i
    }
  }

  prove every failed: Path {
    sum_read(cords, readings, breaker, failed) <= highest
      and (all_read(cords, readings, breaker, failed) or not is_complete)
  } by {
    some_case_is_as_bad(cases, cords, readings, breaker, failed)
  }

  Outcome { normal, worst: if is_complete { :exactly(highest) } else { :at_least(highest) }, case }
}

// Whether the breaker's load is known to be within the limit, whichever component fails and however
// the maxima were split.
pub spec fn stays_within(
  cords: [Cord],
  readings: [Watts?],
  maxima: [Maximum?],
  breaker: [Size],
  limit: Int,
) -> Bool {
  every failed: Path {
    sum_within(carried(cords, breaker, failed), readings, maxima, limit)
  }
}

proof fn the_cases_suffice(
  cases: [Case],
  cords: [Cord],
  readings: [Watts?],
  maxima: [Maximum?],
  breaker: [Size],
) {
  require are_cases_for(cases, cords, breaker)
  claim every limit: i128 {
    stays_within(cords, readings, maxima, breaker, limit)
      == every case in cases { sum_within(case.cords, readings, maxima, limit) }
  }

  prove every failed: Path {
    every drawn: [Watts?] {
      any case in cases {
        sum_read(cords, drawn, breaker, failed) <= sum_read(cords, drawn, breaker, case.failed)
          and (all_read(cords, drawn, breaker, failed)
            or not all_read(cords, drawn, breaker, case.failed))
      }
    }
  } by {
    some_case_is_as_bad(cases, cords, drawn, breaker, failed)
  }
}

// Returns the most that the breaker could carry in any failure, or none if there's no telling.
pub fn worst_at_most(
  cases: [Case],
  cords: [Cord],
  readings: [Watts?],
  maxima: [Maximum?],
  breaker: [Size],
) -> Int? {
  proved require are_cases_for(cases, cords, breaker)
  claim every limit: i128 {
    stays_within(cords, readings, maxima, breaker, limit)
      == (result is some(most) and most <= limit)
  }

  proof the_cases_suffice(cases, cords, readings, maxima, breaker)
  var highest = try unread.total_at_most(cases[0].cords, readings, maxima)
  for i in 1..cases.size {
    invariant every limit: i128 {
      (highest <= limit) == every j in 0..i { sum_within(cases[j].cords, readings, maxima, limit) }
    }

    highest = max(highest, try unread.total_at_most(cases[i].cords, readings, maxima))
  }

  highest
}

// Returns the components whose loss, each by itself, puts this case's load on the breaker. They run
// from the case's own down to the last that all the moved cords share.
pub fn Case.causes(self, cords: [Cord]) -> List<Size> {
  moved = @cords.filter(i => flow.feeds(@failed, cords[i].path))
  first = cords[moved.first() else return []].path
  var end = @failed.size
  while end < first.size and moved.all(i => flow.feeds(first[..end + 1], cords[i].path)) {
    end += 1
  }

  copy first[@failed.size - 1..end]
}
