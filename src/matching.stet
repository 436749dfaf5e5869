// Shares out reviewers among parishes. This knows nothing of bands or years, only who could do
// what. Parishes and reviewers are known by their positions in the two lists.
//
// It's the usual search for a bipartite matching, in which a parish may take a reviewer from
// another that can find someone else. The ban on swaps makes the best answer hard to find in
// general, so it may now and then cover fewer parishes than could be.

// `candidates` has the best first, and `climbers` are those of them whom this parish would move up.
pub data Need { candidates: List<Int>, climbers: Set<Int> = Set() }

// They have `places` left, besides the reviews that they've `held` from the start. `home` is their
// own parish, if that's among those in need.
pub data Helper { places: Int, home: Int?, held: Int = 0 }

// Returns each parish's reviewer, if it has one. They are served in the order of `needs`.
pub fn match_up(needs: [Need], helpers: [Helper]) -> List<Int?> {
  problem = Problem { needs, helpers }
  var plan = Plan {
    reviewers: List.filled(needs.size, none),
    loads: List.filled(helpers.size, 0),
    climbs: List.filled(helpers.size, 0),
  }

  for parish in 0..needs.size {
    var tried = Set<Int>()

    // A chain of a thousand reassignments is given up, which leaves the plan as it was.
    _ = problem.cover(edit plan, parish, edit tried) catch TooDeep(_) { false }
  }

  problem.even_out(edit plan)
  plan.reviewers
}

type Problem { needs: [Need], helpers: [Helper] }

// `loads` counts each helper's parishes in the plan, and `climbs` those that would move them up.
type Plan { reviewers: List<Int?>, loads: List<Int>, climbs: List<Int> }

fn Problem.assign(self, edit plan: Plan, parish: Int, reviewer: Int?) {
  climbers = @needs[parish].climbers
  if plan.reviewers[parish] is some(previous) {
    plan.loads[previous] -= 1
    if climbers.has(previous) { plan.climbs[previous] -= 1 }
  }

  if reviewer is some(helper) {
    plan.loads[helper] += 1
    if climbers.has(helper) { plan.climbs[helper] += 1 }
  }

  plan.reviewers[parish] = reviewer
}

// For a parish that has nobody in the plan. The lowest is best: someone who still needs such a
// review to move up, and then whoever has the fewest.
fn Problem.cost(self, plan: Plan, parish: Int, helper: Int) -> (Bool, Int) {
  moves_up = plan.climbs[helper] == 0 and @needs[parish].climbers.has(helper)
  (not moves_up, @helpers[helper].held + plan.loads[helper])
}

fn Problem.best_free(self, plan: Plan, parish: Int) -> Int? {
  @needs[parish].candidates
    .filter(it => @has_room(plan, it) and @swap_with(plan, parish, it) is none)
    .min_by(it => @cost(plan, parish, it))
}

// Whoever was the best choice for a parish may since have been given others that nobody else could
// do. Each change here moves one more person up, or else makes the work more even, so this ends.
fn Problem.even_out(self, edit plan: Plan) {
  var has_changed = true
  while has_changed {
    has_changed = false
    for parish in 0..@needs.size {
      holder = plan.reviewers[parish] else continue
      @assign(edit plan, parish, none)
      best = @best_free(plan, parish) else panic("its holder is free again")
      is_better = @cost(plan, parish, best) < @cost(plan, parish, holder)
      @assign(edit plan, parish, if is_better { best } else { holder })
      if is_better { has_changed = true }
    }
  }
}

// Finds the parish a reviewer, and leaves no other without one. If it can't, the plan is unchanged.
// Room is made for each helper at most once, which is what ends the search.
fn Problem.cover(self, edit plan: Plan, parish: Int, edit tried: Set<Int>) -> Bool {
  max_depth 1_000

  if @best_free(plan, parish) is some(helper) {
    @assign(edit plan, parish, helper)
    return true
  }

  for helper in @needs[parish].candidates {
    if tried.has(helper) { continue }
    tried.add(helper)
    for displaced in @ways_to_make_room(plan, parish, helper) {
      var attempt = copy plan
      for other in displaced { @assign(edit attempt, other, none) }
      @assign(edit attempt, parish, helper)
      if @cover_all(edit attempt, displaced, edit tried) {
        plan = attempt
        return true
      }
    }
  }

  false
}

fn Problem.cover_all(self, edit plan: Plan, parishes: [Int], edit tried: Set<Int>) -> Bool {
  for parish in parishes {
    if not @cover(edit plan, parish, edit tried) { return false }
  }

  true
}

// Each way is a list of the parishes that would have to find another reviewer.
fn Problem.ways_to_make_room(self, plan: Plan, parish: Int, helper: Int) -> List<List<Int>> {
  swapped: List<Int> = if @swap_with(plan, parish, helper) is some(home) { [home] } else { [] }
  if @has_room(plan, helper) { return [swapped] }

  var ways = List<List<Int>>()
  for other, reviewer in plan.reviewers {
    if reviewer == helper { ways.push(swapped + [other]) }
  }

  ways
}

fn Problem.has_room(self, plan: Plan, helper: Int) -> Bool {
  plan.loads[helper] < @helpers[helper].places
}

// Returns the helper's own parish, if the plan has someone from `parish` reviewing it.
fn Problem.swap_with(self, plan: Plan, parish: Int, helper: Int) -> Int? {
  home = try @helpers[helper].home
  counterpart = try plan.reviewers[home]
  if @helpers[counterpart].home == parish { home } else { none }
}
