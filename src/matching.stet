// Shares out reviewers among parishes. This knows nothing of bands or years, only who could do
// what. Parishes and reviewers are known by their positions in the two lists.
//
// It's the usual search for a bipartite matching, in which a parish may take a reviewer from
// another that can find someone else. The ban on swaps makes the best answer hard to find in
// general, so it may now and then cover fewer parishes than could be.

// `candidates` has the best first.
pub data Need { candidates: List<Int> }

// `home` is their own parish, if that's among those in need.
pub data Helper { places: Int, home: Int? }

// Returns each parish's reviewer, if it has one. Earlier parishes are served first.
pub fn match_up(needs: [Need], helpers: [Helper]) -> List<Int?> {
  problem = Problem { needs, helpers }
  var plan = Plan { reviewers: List.filled(needs.size, none), loads: List.filled(helpers.size, 0) }
  for parish in 0..needs.size {
    var tried = Set<Int>()

    // A chain of a thousand reassignments is given up, which leaves the plan as it was.
    _ = problem.cover(edit plan, parish, edit tried) catch TooDeep(_) { false }
  }

  plan.reviewers
}

type Problem { needs: [Need], helpers: [Helper] }
type Plan { reviewers: List<Int?>, loads: List<Int> }

fn Plan.set(edit self, parish: Int, reviewer: Int?) {
  if @reviewers[parish] is some(earlier) { @loads[earlier] -= 1 }
  if reviewer is some(helper) { @loads[helper] += 1 }
  @reviewers[parish] = reviewer
}

// Finds the parish a reviewer, and leaves no other without one. If it can't, the plan is unchanged.
// Room is made for each helper at most once, which is what ends the search.
fn Problem.cover(self, edit plan: Plan, parish: Int, edit tried: Set<Int>) -> Bool {
  max_depth 1_000

  candidates = @needs[parish].candidates
  free = candidates.filter(it => @has_room(plan, it) and @swap_with(plan, parish, it) is none)
  if free.min_by(it => plan.loads[it]) is some(helper) {
    plan.set(parish, helper)
    return true
  }

  for helper in candidates {
    if tried.has(helper) { continue }
    tried.add(helper)
    for displaced in @ways_to_make_room(plan, parish, helper) {
      var attempt = copy plan
      for other in displaced { attempt.set(other, none) }
      attempt.set(parish, helper)
      if @cover_all(edit attempt, displaced, edit tried) {
        plan = attempt
        return true
      }
    }
  }

  false
}

fn Problem.cover_all(self, edit plan: Plan, parishes: [Int], edit tried: Set<Int>) -> Bool {
  for parish in parishes {
    if not @cover(edit plan, parish, edit tried) { return false }
  }

  true
}

// Each way is a list of the parishes that would have to find another reviewer.
fn Problem.ways_to_make_room(self, plan: Plan, parish: Int, helper: Int) -> List<List<Int>> {
  swapped: List<Int> = if @swap_with(plan, parish, helper) is some(home) { [home] } else { [] }
  if @has_room(plan, helper) { return [swapped] }

  var ways = List<List<Int>>()
  for other, reviewer in plan.reviewers {
    if reviewer == helper { ways.push(swapped + [other]) }
  }

  ways
}

fn Problem.has_room(self, plan: Plan, helper: Int) -> Bool {
  plan.loads[helper] < @helpers[helper].places
}

// Returns the helper's own parish, if the plan has someone from `parish` reviewing it.
fn Problem.swap_with(self, plan: Plan, parish: Int, helper: Int) -> Int? {
  home = try @helpers[helper].home
  counterpart = try plan.reviewers[home]
  if @helpers[counterpart].home == parish { home } else { none }
}
