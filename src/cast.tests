// The people in most scenes, and the steps that they take.
import calls { ExportCall, Seen }
import server/scenarios { TestClient }
import ../share/bands { Band }
import ./account { signed_in }
import ./applications { Volunteer, treasurer }
import ./assigning
import ./district
import ./offers { offer }
import ./people
import ./reviews
import ./summaries { Assignment }

pub data Cast { secretary: TestClient, ann: Volunteer, bo: Volunteer, cy: Volunteer, di: Volunteer }

// Ann keeps the books of Ash and Bo those of Box, which are small. Cy has Cedar, which is medium,
// and Di has Dale, which is large. Each offers two reviews a year.
pub fn gather(first_year: Int = 2026) -> Cast {
  gather_with(first_year, cys: ("Cedar", :medium), dale_band: :large)
}

// Here Cy has Cove, which is large, and the rest are small. Sam keeps the books of Elm, and is a
// secretary too. The cast's own `secretary` is still the admin, who is no treasurer.
pub fn gather_with_sam(first_year: Int = 2026, dale_band: Band = :small) -> (Cast, Volunteer) {
  cast = gather_with(first_year, cys: ("Cove", :large), dale_band: dale_band)
  sam = treasurer(cast.secretary, "Sam", "Elm", :small)
  offer(sam, 2)
  cast.secretary.send(Server.people.set_role(sam.id, :secretary))
  (cast, Volunteer { ..sam, client: signed_in("Sam") })
}

fn gather_with(first_year: Int, cys: (Text, Band), dale_band: Band) -> Cast {
  secretary = signed_in("admin")
  secretary.send(Server.district.start_from(first_year))
  cast = Cast {
    ann: treasurer(secretary, "Ann", "Ash", :small),
    bo: treasurer(secretary, "Bo", "Box", :small),
    cy: treasurer(secretary, "Cy", cys.0, cys.1),
    di: treasurer(secretary, "Di", "Dale", dale_band),
    secretary,
  }

  for who in [copy cast.ann, copy cast.bo, copy cast.cy, copy cast.di] { offer(who, 2) }
  cast
}

pub fn Cast.year(self) -> Int { @secretary.send(Server.district.overview()).year }

pub fn Cast.open_next_year(self) { @secretary.send(Server.district.open_year(@year() + 1)) }

// `host` is the treasurer whose parish is reviewed.
pub fn Cast.ask(self, reviewer: Volunteer, host: Volunteer) {
  @secretary.send(Server.assigning.ask(@year(), host.parish_id, reviewer.id))
}

pub fn Cast.take_on(self, reviewer: Volunteer, host: Volunteer) {
  @ask(reviewer, host)
  reviewer.client.send(accepting(reviewer, host))
}

pub fn Cast.finish(self, reviewer: Volunteer, host: Volunteer) {
  @take_on(reviewer, host)
  host.client.send(Server.reviews.confirm(seen(reviewer, host)))
}

pub fn accepting(reviewer: Volunteer, host: Volunteer) -> ExportCall<()> {
  Server.reviews.accept(seen(reviewer, host))
}

// The reviewer's newest review of the host's parish, as a screen would show it now.
pub fn seen(reviewer: Volunteer, host: Volunteer) -> Seen<Assignment> {
  theirs = reviewer.client.send(Server.reviews.mine()).map(it => it.assignment)
  Seen.of(theirs.first_where(it => it.parish_id == host.parish_id) else panic("they weren't asked"))
}
