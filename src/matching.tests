type Place = Int where 0 <= it <= 4
type Places = Int where 0 <= it <= 2

// One of up to five helpers, and which of the five parishes they could review.
data Drawn { places: Places, home: Place, can_review: [Bool; 5] }

fn needs_of(drawn: [Drawn]) -> List<Need> {
  List.filled_by(5, parish => Need {
    candidates: List
      .filled_by(drawn.size, i => i)
      .filter(i => drawn[i].can_review[parish] and drawn[i].home != parish),
  })
}

// `reviewers` may cover only the first few parishes.
fn is_valid(needs: [Need], helpers: [Helper], reviewers: [Int?]) -> Bool {
  for parish, reviewer in reviewers {
    helper = reviewer else continue
    if not needs[parish].candidates.has(helper) { return false }
    if reviewers.count(it => it == helper) > helpers[helper].places { return false }
    for other_parish, other in reviewers {
      other_helper = other else continue
      if helpers[helper].home == other_parish and helpers[other_helper].home == parish {
        return false
      }
    }
  }

  true
}

// Tries every plan, and returns which parishes the best one covers. Earlier ones count for more.
fn best_cover(needs: [Need], helpers: [Helper], so_far: [Int?]) -> List<Bool> {
  if not is_valid(needs, helpers, so_far) { return [] }
  if so_far.size == needs.size { return so_far.map(it => it is not none) }
  choices: List<Int?> = needs[so_far.size].candidates.map(it => some(it)) + [none]
  choices.map(choice => best_cover(needs, helpers, so_far + [choice])).max() else []
}

test "a plan has no swap, no ineligible reviewer and nobody overloaded" (drawn: [Drawn; 5]) {
  (needs, helpers) = (needs_of(drawn), drawn.map(it => Helper { places: it.places, home: it.home }))
  expect is_valid(needs, helpers, match_up(needs, helpers))
}

test "where swaps don't arise, no plan covers more, or covers parishes that come sooner in the list" (
  drawn: [Drawn; 5],
) {
  (needs, helpers) = (needs_of(drawn), drawn.map(it => Helper { places: it.places, home: none }))
  expect match_up(needs, helpers).map(it => it is not none) == best_cover(needs, helpers, [])
}

test "treasurers who could all review one another are put in a ring, unless there are just two" {
  count = each(0..12)
  everyone = List.filled_by(count, i => i)
  needs = everyone.map(parish => Need { candidates: everyone.filter(it => it != parish) })
  helpers = everyone.map(home => Helper { places: 1, home })
  plan = match_up(needs, helpers)
  expect is_valid(needs, helpers, plan)
  expect plan.count(it => it is not none) == (if count > 2 { count } else { count / 2 })
}

test "a parish gives up its reviewer to avoid a swap, if it has another" {
  needs = [Need { candidates: [1, 2] }, Need { candidates: [0] }]
  helpers = [
    Helper { places: 1, home: 0 },
    Helper { places: 1, home: 1 },
    Helper { places: 1, home: none },
  ]
  expect match_up(needs, helpers) == [some(2), some(0)]
}

test "work is spread before anyone gets a second parish" {
  needs = List.filled(2, Need { candidates: [0, 1] })
  expect match_up(needs, List.filled(2, Helper { places: 2, home: none })) == [some(0), some(1)]
}
