// The people in most scenes, and the steps that they take.
import calls { ExportCall, Seen }
import server/scenarios { TestClient }
import ../share/bands { Band }
import ./account { signed_in }
import ./applications { Player, treasurer }
import ./assigning
import ./district
import ./offers { offer }
import ./people
import ./reviews
import ./state { Name, Places }
import ./summaries { Assignment }

pub data Cast { secretary: TestClient, ann: Player, bo: Player, cy: Player, di: Player }

// Ann keeps the books of Ash and Bo those of Box, which are small. Cy has Cedar, which is medium,
// and Di has Dale, which is large. Each offers two reviews a year. The `secretary` is the admin,
// who is no treasurer.
pub fn gather(first_year: Int = 2026) -> Cast {
  secretary = signed_in("admin")
  secretary.send(Server.district.start_from(first_year))
  cast = Cast {
    ann: treasurer(secretary, "Ann", "Ash", :small),
    bo: treasurer(secretary, "Bo", "Box", :small),
    cy: treasurer(secretary, "Cy", "Cedar", :medium),
    di: treasurer(secretary, "Di", "Dale", :large),
    secretary,
  }

  for who in [copy cast.ann, copy cast.bo, copy cast.cy, copy cast.di] { offer(who, 2) }
  cast
}

// Sam keeps the books of Elm, which is small, and is a secretary too.
pub fn Cast.add_sam(self) -> Player {
  sam = enlist(@secretary, "Sam", "Elm", :small)
  @secretary.send(Server.people.set_role(sam.id, :secretary))
  Player { ..sam, client: signed_in("Sam") }
}

// Just the secretary, and Ann, who offers one review. The less that a race sets up, the more orders
// its simulation has time to try.
pub fn gather_for_race() -> (TestClient, Player) {
  secretary = signed_in("admin")
  (copy secretary, enlist(secretary, "Ann", "Ash", :small, places: 1))
}

// The same with Bo, whom Ann has been asked to review. He offers nothing.
pub fn gather_for_race_at_box() -> (TestClient, Player, Player) {
  (secretary, ann) = gather_for_race()
  bo = treasurer(secretary, "Bo", "Box", :small)
  secretary.send(Server.assigning.ask(2026, bo.parish_id, ann.id))
  (secretary, ann, bo)
}

// Has someone let in as a treasurer, and offer to review.
pub fn enlist(
  secretary: TestClient,
  name: Str,
  parish_name: Name,
  band: Band,
  places: Places = 2,
) -> Player {
  who = treasurer(secretary, name, parish_name, band)
  offer(who, places)
  who
}

pub fn Cast.year(self) -> Int { @secretary.send(Server.district.overview()).year }

pub fn Cast.open_next_year(self) { @secretary.send(Server.district.open_year(@year() + 1)) }

// `host` is the treasurer whose parish is reviewed.
pub fn Cast.ask(self, reviewer: Player, host: Player) {
  @secretary.send(Server.assigning.ask(@year(), host.parish_id, reviewer.id))
}

pub fn Cast.take_on(self, reviewer: Player, host: Player) {
  @ask(reviewer, host)
  reviewer.client.send(accepting(reviewer, host))
}

pub fn Cast.finish(self, reviewer: Player, host: Player) {
  @take_on(reviewer, host)
  host.client.send(Server.reviews.confirm(seen(reviewer, host)))
}

pub fn accepting(reviewer: Player, host: Player) -> ExportCall<()> {
  Server.reviews.accept(seen(reviewer, host))
}

// The reviewer's newest review of the host's parish, as a screen would show it now.
pub fn seen(reviewer: Player, host: Player) -> Seen<Assignment> {
  theirs = reviewer.client.send(Server.reviews.mine()).map(it => it.assignment)
  Seen.of(theirs.first_where(it => it.parish_id == host.parish_id) else panic("they weren't asked"))
}
