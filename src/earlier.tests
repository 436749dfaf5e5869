import calls { ExportCall }
import server/scenarios
import ./applications { Volunteer }
import ./cast { Cast, gather_with_sam }
import ./district
import ./main { play }
import ./offers { offer }
import ./parishes
import ./treasurers

with scenarios

// The call that records an earlier review of the host's parish.
pub fn recording(
  reviewer: Volunteer,
  host: Volunteer,
  year: Int,
  band: Band = :small,
) -> ExportCall<()> {
  Server.earlier.record(year, host.parish_id, :treasurer(reviewer.id), band)
}

fn recording_outsider(name: state.Name, host: Volunteer, year: Int) -> ExportCall<()> {
  Server.earlier.record(year, host.parish_id, :outside(name), :small)
}

fn history(cast: Cast, host: Volunteer) -> List<EarlierSummary> {
  cast.secretary.send(Server.parishes.one(host.parish_id)).earlier.map(it => it.review)
}

// An earlier review of the host's parish, as a screen would show it now.
pub fn seen_earlier(cast: Cast, host: Volunteer, year: Int) -> Seen<EarlierSummary> {
  Seen.of(history(cast, host).first_where(it => it.year == year) else panic("it isn't on record"))
}

// ## Recording

test "a parish has one earlier review for each of the five years before the district's first" {
  play(() => {
    (cast, _) = gather_with_sam()
    Cast { secretary, ann, bo, cy, .. } = cast
    out_of_range = "Choose a year from 2021 to 2025."
    secretary.send(recording(ann, bo, 2021))
    for year in [2020, 2026] {
      expect secretary.send(recording(ann, bo, year)) fails e and e.message == out_of_range
    }

    expect secretary.send(recording(cy, bo, 2021)) fails e
      and e.message == "Box already has an earlier review for 2021."
    expect secretary.send(recording(bo, bo, 2022)) fails e
      and e.message == "Choose a treasurer of another parish."
    expect history(cast, bo).map(it => "{it.year} {it.checker_name}") == ["2021 Ann"]

    expect secretary.send(Server.district.calendar()).first_years.is_empty()
    for year in [2025, 2027] {
      expect secretary.send(Server.district.start_from(year)) fails e
        and e.message.starts_with("Earlier reviews are on record")
    }

    cast.take_on(cy, bo)
    cast.open_next_year()
    expect secretary.send(recording(bo, ann, 2026)) fails e and e.message == out_of_range
    secretary.send(recording(bo, ann, 2021))
  })
}

test "a closed parish can have one, by someone who is neither serving nor offering" {
  play(() => {
    (cast, _) = gather_with_sam()
    Cast { secretary, ann, bo, .. } = cast
    offer(ann, 0)
    secretary.send(Server.treasurers.set_serving(ann.id, false))
    secretary.send(Server.parishes.set_closed(bo.parish_id, true))
    secretary.send(recording(ann, bo, 2025, band: :large))
    expect history(cast, bo).map(it => it.band) == [:large]
    expect secretary.send(Server.parishes.one(bo.parish_id)).details.band is :small
  })
}

test "a secretary neither records nor removes their own parish's, or one that names them" {
  play(() => {
    (cast, sam) = gather_with_sam()
    Cast { secretary, ann, .. } = cast
    names_you = "That review names you, so another secretary or admin has to do that."
    (reviewer, host, why) = each(
      (copy ann, copy sam, "Elm is your own parish, so another secretary or admin has to do that."),
      (copy sam, copy ann, names_you),
    )

    expect sam.client.send(recording(reviewer, host, 2025)) fails e and e.message == why
    secretary.send(recording(reviewer, host, 2025))
    removing = Server.earlier.remove(seen_earlier(cast, host, 2025))
    expect not sam.client.send(Server.parishes.one(host.parish_id)).earlier[0].may_remove
    expect sam.client.send(removing) fails e and e.message == why
    secretary.send(removing)
    expect history(cast, host).is_empty()
    expect secretary.send(recording_outsider("ADMIN", host, 2025)) fails e
      and e.message == names_you
  })
}
