import calls { ExportCall }
import tasks
import test_tabs { css }
import server/scenarios { TestClient, kill, start }
import ./applications { Player, treasurer }
import ./assigning
import ./board
import ./cast { Cast, accepting, gather, gather_for_race_at_box, seen }
import ./district
import ./home
import ./main { play }
import ./notices { mail_from, mail_to }
import ./offers { offer }
import ./outlook
import ./parishes { resizing }
import ./reports { reporting }
import ./reviews
import ./treasurers

with scenarios

// The call that records an earlier review of the host's parish.
pub fn recording(reviewer: Player, host: Player, year: Int, band: Band = :small) -> ExportCall<()> {
  Server.earlier.record(year, host.parish_id, :treasurer(reviewer.id), band)
}

fn recording_outsider(name: state.Name, host: Player, year: Int) -> ExportCall<()> {
  Server.earlier.record(year, host.parish_id, :outside(name), :small)
}

// The earlier reviews in a parish's history, with the newest first.
pub fn on_record(secretary: TestClient, parish_id: Str) -> List<EarlierSummary> {
  history = secretary.send(Server.parishes.one(parish_id)).history
  history.filter_map(it => if it.record is :earlier(review, _) { copy review } else { none })
}

// An earlier review of the host's parish, as a screen would show it now.
pub fn seen_earlier(cast: Cast, host: Player, year: Int) -> Seen<EarlierSummary> {
  recorded = on_record(cast.secretary, host.parish_id)
  Seen.of(recorded.first_where(it => it.year == year) else panic("it isn't on record"))
}

// ## Recording

test "a parish has one earlier review for each of the five years before the district's first" {
  play(() => {
    cast = gather()
    Cast { secretary, ann, bo, cy, .. } = cast
    out_of_range = "Choose a year from 2021 to 2025."
    secretary.send(recording(ann, bo, 2021))
    for year in [2020, 2026] {
      expect secretary.send(recording(ann, bo, year)) fails e and e.message == out_of_range
    }

    expect secretary.send(recording(cy, bo, 2021)) fails e
      and e.message == "Box already has an earlier review for 2021."
    expect secretary.send(recording(bo, bo, 2022)) fails e
      and e.message == "Choose a treasurer of another parish."
    expect on_record(secretary, bo.parish_id).map(it => "{it.year} {it.checker_name}")
      == ["2021 Ann"]

    expect secretary.send(Server.district.calendar()).first_years.is_empty()
    for year in [2025, 2027] {
      expect secretary.send(Server.district.start_from(year)) fails e
        and e.message.starts_with("Earlier reviews are on record")
    }

    cast.take_on(cy, bo)
    cast.open_next_year()
    expect secretary.send(recording(bo, ann, 2026)) fails e and e.message == out_of_range
    secretary.send(recording(bo, ann, 2021))
  })
}

test "if a year ends with nothing on record, the five years move on, and what's recorded stays"
    with test_tabs {
  play(() => {
    cast = gather(2025)
    Cast { secretary, ann, bo, di, .. } = cast
    secretary.send(recording(ann, bo, 2020))
    cast.ask(di, bo)
    cast.open_next_year()

    tab = secretary.open_tab("/parishes/{di.parish_id}")
    tab.click("Record an earlier review")
    expect tab.texts(css("[name=year] option")) == ["2025", "2024", "2023", "2022", "2021"]
    expect secretary.send(recording(ann, di, 2020)) fails e
      and e.message == "Choose a year from 2021 to 2025."

    expect ladder(ann) == "Small 0"
    confirm_earlier(cast, bo, 2020)
    expect ladder(ann) == "Small 1, Medium 0"
  })
}

test "a closed parish can have one, by someone who is neither serving nor offering" {
  play(() => {
    cast = gather()
    Cast { secretary, ann, bo, .. } = cast
    offer(ann, 0)
    secretary.send(Server.treasurers.set_serving(ann.id, false))
    secretary.send(Server.parishes.set_closed(bo.parish_id, true))
    secretary.send(recording(ann, bo, 2025, band: :large))
    expect on_record(secretary, bo.parish_id).map(it => it.band) == [:large]
    expect secretary.send(Server.parishes.one(bo.parish_id)).details.band is :small
  })
}

test "a secretary neither records nor removes their own parish's, or one that names them" {
  play(() => {
    cast = gather()
    sam = cast.add_sam()
    Cast { secretary, ann, .. } = cast
    names_you = "That review names you, so another secretary or admin has to do that."
    (reviewer, host, why) = each(
      (copy ann, copy sam, "Elm is your own parish, so another secretary or admin has to do that."),
      (copy sam, copy ann, names_you),
    )

    expect sam.client.send(recording(reviewer, host, 2025)) fails e and e.message == why
    secretary.send(recording(reviewer, host, 2025))
    removing = Server.earlier.remove(seen_earlier(cast, host, 2025))
    expect sam.client.send(Server.parishes.one(host.parish_id)).history[0].record
      is :earlier(_, false)
    expect sam.client.send(removing) fails e and e.message == why
    secretary.send(removing)
    expect on_record(secretary, host.parish_id).is_empty()
    expect secretary.send(recording_outsider("ADMIN", host, 2025)) fails e
      and e.message == names_you
  })
}

// ## Three years running

const anns_third = "That would make Ann's 2026 review of Box a third year running."

test "an earlier review can't make an accepted one a third year running" {
  play(() => {
    cast = gather()
    Cast { secretary, ann, bo, .. } = cast
    (first, second) = each((2025, 2024), (2024, 2025))
    cast.take_on(ann, bo)
    secretary.send(recording(ann, bo, first))
    secretary.send(recording(ann, bo, 2023))
    expect secretary.send(recording(ann, bo, second)) fails e and e.message == anns_third
    secretary.send(Server.assigning.withdraw(seen(ann, bo)))
    secretary.send(recording(ann, bo, second))
  })
}

test "nor can it go just before two years in the app, in either role" {
  play(() => {
    cast = gather(2025)
    Cast { secretary, ann, bo, di, .. } = cast
    for year in [2025, 2026] {
      cast.take_on(ann, bo)
      secretary.send(Server.outside.arrange(year, di.parish_id, "FAY"))
      cast.open_next_year()
    }

    fays_third = "That would make Fay's 2026 outside examination of Dale a third year running."
    expect secretary.send(recording(ann, bo, 2024)) fails e and e.message == anns_third
    expect secretary.send(recording_outsider("Fay", di, 2024)) fails e and e.message == fays_third
    fay = treasurer(secretary, "Fay", "Fir", :small)
    expect secretary.send(recording(fay, di, 2024)) fails e and e.message == fays_third
    secretary.send(recording(fay, di, 2023))
  })
}

test "a mere request is blocked instead" {
  play(() => {
    cast = gather()
    Cast { secretary, ann, bo, .. } = cast
    cast.ask(ann, bo)
    for year in [2025, 2024] { secretary.send(recording(ann, bo, year)) }
    expect ann.client.send(Server.reviews.mine())[0].blocker == :third_year
    expect ann.client.send(accepting(ann, bo)) fails e
      and e.message == "You can't review the same parish three years running."
    rows = secretary.send(Server.board.this_year()).rows
    expect rows.first_where(it => it.name == "Box")?.status == :needs_reviewer
  })
}

test "if someone accepts just as their second earlier year is recorded, exactly one succeeds" {
  set_time_limit(2m)
  play(() => {
    (secretary, ann, bo) = gather_for_race_at_box()
    secretary.send(recording(ann, bo, 2025))
    var racers = [(copy ann.client, accepting(ann, bo)), (copy secretary, recording(ann, bo, 2024))]
    if each(false, true) { racers.reverse() }
    simulate(only: [], () => {
      replies = tasks.map_index(2, i => racers[i].0.post_call(racers[i].1))
      expect replies.count(reply => reply.status() == 200) == 1
      expect replies.count(reply => reply.status() == 400 and reply.contains("running.")) == 1
    })
  })
}

test "an outside examiner's earlier years count, even once they're a treasurer" {
  play(() => {
    cast = gather()
    Cast { secretary, ann, .. } = cast
    secretary.send(recording_outsider("J. Finch", ann, 2024))
    secretary.send(recording_outsider("j finch", ann, 2025))
    expect secretary.send(Server.outside.arrange(2026, ann.parish_id, "J. Finch")) fails e
      and e.message == "That would be their third year running at this parish."
    expect secretary.send(recording_outsider("Bo", ann, 2023)) fails e
      and e.message.starts_with("A treasurer here has that name.")

    finch = treasurer(secretary, "JFinch", "Fir", :small)
    offer(finch, 1)
    expect cast.ask(finch, ann) fails e and e.message.contains("third year running")
  })
}

// ## Confirming

pub fn confirm_earlier(cast: Cast, host: Player, year: Int) {
  host.client.send(Server.earlier.confirm(seen_earlier(cast, host, year)))
}

test "the parish's serving treasurers are asked to confirm, and nobody else can answer" {
  play(() => {
    cast = gather()
    sam = cast.add_sam()
    Cast { secretary, ann, bo, di, .. } = cast
    (_, flo) =
      (treasurer(secretary, "Cal", "Dale", :large), treasurer(secretary, "Flo", "Dale", :large))
    secretary.send(Server.treasurers.set_serving(flo.id, false))
    sent = mail_from(() => secretary.send(recording(ann, di, 2024, band: :large)))
    question = "Did Ann review your 2024 accounts? Please confirm it, or say that it's wrong"
    expect sent.map(it => (it.to, it.subject)) == [("Cal", question), ("Di", question)]

    waiting = seen_earlier(cast, di, 2024)
    for client in [
      copy secretary,
      copy ann.client,
      copy bo.client,
      copy flo.client,
      copy sam.client,
    ] {
      expect client.send(Server.earlier.confirm(waiting)) fails e and e.kind is :not_found
      expect client.send(Server.earlier.dispute(waiting)) fails e and e.kind is :not_found
    }

    expect mail_to("Ann", () => confirm_earlier(cast, di, 2024))
      == ["Dale has confirmed your review of its 2024 accounts"]
  })
}

test "one that the parish calls wrong is gone, and the other goes on counting" {
  play(() => {
    cast = gather()
    Cast { secretary, ann, bo, .. } = cast
    third_year = "Ann can't review Box. It would be their third year running."
    for year in [2024, 2025] { secretary.send(recording(ann, bo, year)) }
    expect cast.ask(ann, bo) fails e and e.message == third_year

    expect mail_to(
      "admin",
      () => bo.client.send(Server.earlier.dispute(seen_earlier(cast, bo, 2024))),
    ) == ["Box says that the review you recorded for 2024 is wrong"]
    expect on_record(secretary, bo.parish_id).map(it => it.year) == [2025]
    cast.take_on(ann, bo)

    box = secretary.send(Server.outlook.next_year()).forecasts.filter(it => it.name == "Box")[0]
    expect box.groups.first_where(it => it.standing is :third_year)?.names.join(" ") == "Ann"
    cast.open_next_year()
    expect cast.ask(ann, bo) fails e and e.message == third_year
  })
}

test "confirming is final, and until then a secretary can remove it" {
  play(() => {
    cast = gather()
    Cast { secretary, ann, .. } = cast
    secretary.send(recording_outsider("J. Finch", ann, 2024))
    secretary.send(recording_outsider("j finch", ann, 2025))
    confirm_earlier(cast, ann, 2025)
    (confirmed, stays) =
      (seen_earlier(cast, ann, 2025), "That review has been confirmed, so it stays on record.")
    expect secretary.send(Server.earlier.remove(confirmed)) fails e and e.message == stays
    expect ann.client.send(Server.earlier.dispute(confirmed)) fails e and e.message == stays
    expect ann.client.send(Server.earlier.confirm(confirmed)) fails e and e.message == stays

    secretary.send(Server.earlier.remove(seen_earlier(cast, ann, 2024)))
    secretary.send(Server.outside.arrange(2026, ann.parish_id, "J. Finch"))
  })
}

test "a screen that's out of date doesn't settle one that has been recorded afresh" {
  play(() => {
    cast = gather()
    Cast { secretary, ann, bo, .. } = cast
    secretary.send(recording(ann, bo, 2025))
    stale = seen_earlier(cast, bo, 2025)
    secretary.send(Server.earlier.remove(stale))
    expect bo.client.send(Server.earlier.confirm(stale)) fails e and e.kind is :not_found

    secretary.send(recording(ann, bo, 2025, band: :largest))
    expect bo.client.send(Server.earlier.confirm(stale)) fails e and e.code == "changed_elsewhere"
    expect bo.client.send(Server.earlier.dispute(stale)) fails e and e.code == "changed_elsewhere"
    expect secretary.send(Server.earlier.remove(stale)) fails e and e.code == "changed_elsewhere"
  })
}

test "a secretary can't record a review, join that parish, and have it confirmed" {
  play(() => {
    cast = gather()
    sam = cast.add_sam()
    Cast { secretary, ann, di, .. } = cast
    secretary.send(recording(ann, di, 2024, band: :large))
    secretary.send(Server.applications.apply("Dale", :large, ""))
    sam.client.send(
      Server.applications.let_in(Seen.of(secretary.send(Server.applications.waiting())[0]))
    )

    waiting = seen_earlier(cast, di, 2024)
    for client in [copy secretary, copy di.client] {
      expect client.send(Server.earlier.confirm(waiting)) fails e
        and e.message.contains("has since joined your parish")
    }

    sam.client.send(Server.earlier.remove(waiting))
    sam.client.send(recording(ann, di, 2024, band: :large))
    confirm_earlier(cast, di, 2024)
  })
}

test "an outside examiner's can still be confirmed once its recorder has joined the parish"
    with test_tabs {
  play(() => {
    cast = gather()
    sam = cast.add_sam()
    Cast { secretary, ann, bo, .. } = cast
    secretary.send(recording_outsider("J. Finch", bo, 2025))
    secretary.send(recording(ann, bo, 2024))
    secretary.send(Server.applications.apply("Box", :small, ""))
    tab = sam.client.open_tab("/treasurers")
    expect tab.is_visible("admin@example.com · They would serve beside Bo.")
    tab.click("Let in Admin")

    confirm_earlier(cast, bo, 2025)
    expect confirm_earlier(cast, bo, 2024) fails e
      and e.message.starts_with("Whoever recorded this has since joined your parish")
    expect on_record(secretary, bo.parish_id).map(it => (it.year, it.is_confirmed))
      == [(2025, true), (2024, false)]
  })
}

// ## Bands

// Each band that's open to someone, and how many reviews they've finished in it.
fn ladder(who: Player) -> Text {
  rungs = who.client.send(Server.home.mine())?.ladder else panic("they're a treasurer")
  rungs.filter(it => it.is_open).map(it => "{it.band.label} {it.finished}").join(", ")
}

fn large_parishes_outlook(cast: Cast) -> List<Text> {
  forecasts = cast.secretary.send(Server.outlook.next_year()).forecasts
  forecasts[..2].map(it => "{it.name} {it.verdict.name}")
}

test "confirming a large parish's earlier review opens every band to its reviewer" {
  play(() => {
    cast = gather()
    Cast { secretary, ann, cy, di, .. } = cast
    _ = secretary.send(resizing(cy, :largest))
    secretary.send(recording(ann, di, 2024, band: :large))
    expect ladder(ann) == "Small 0"
    expect cast.ask(ann, cy) fails e and e.message.contains("haven't reached this band")
    expect large_parishes_outlook(cast) == ["Cedar depends", "Dale depends"]

    confirm_earlier(cast, di, 2024)
    expect ladder(ann) == "Small 0, Medium 0, Large 1, Largest 0"
    expect large_parishes_outlook(cast) == ["Cedar one_person", "Dale one_person"]
    listed = secretary.send(Server.treasurers.list()).filter(it => it.name == "Ann")[0]
    expect (listed.ceiling, listed.finished, listed.load) == (:largest, 1, 0)
    rows = secretary.send(Server.board.this_year()).rows
    expect rows.filter(it => it.suggested_id == ann.id).map(it => it.name) == ["Cedar", "Dale"]
    cast.take_on(ann, di)
    cast.take_on(ann, cy)

    // It has no contact details to show, and takes no report.
    for client in [copy ann.client, copy di.client] {
      expect client.send(Server.reports.one(2024, di.parish_id)) fails e and e.kind is :not_found
    }

    expect ann.client.send(reporting(di, "Late", year: 2024)) fails e and e.kind is :not_found
  })
}

test "swaps, long runs and a start above Small are kept as they happened, through a restart" {
  play(() => {
    cast = gather()
    sam = cast.add_sam()
    Cast { secretary, ann, bo, cy, di } = cast
    for year in 2023..=2025 {
      secretary.send(recording(ann, bo, year))
      secretary.send(recording(bo, ann, year))
      confirm_earlier(cast, bo, year)
      confirm_earlier(cast, ann, year)
    }

    secretary.send(recording(cy, di, 2025, band: :medium))
    confirm_earlier(cast, di, 2025)
    kill()
    start([])

    expect cast.ask(ann, bo) fails e and e.message.contains("third year running")
    expect cast.ask(bo, ann) fails e and e.message.contains("third year running")
    cast.ask(each(copy ann, copy bo), sam)
    expect ladder(ann) == "Small 3, Medium 0"
    expect ladder(cy) == "Small 0, Medium 1, Large 0"
    expect secretary.send(Server.parishes.one(di.parish_id)).details.band is :large
  })
}

// ## The secretary's screens

test "a secretary records earlier reviews, finds them waiting, and removes one" with test_tabs {
  play(() => {
    cast = gather()
    _ = cast.add_sam()
    Cast { secretary, di, .. } = cast
    tab = secretary.open_tab("/parishes/{di.parish_id}")
    tab.click("Record an earlier review")
    expect tab.texts(css("[name=year] option")) == ["2025", "2024", "2023", "2022", "2021"]
    expect tab.value("The parish's band then") == "large"
    tab.type("Year of the accounts", "2024")
    tab.type("Which treasurer?", "of")
    expect tab.texts(css("[role=option]"))
      == ["Ann, of Ash", "Bo, of Box", "Cy, of Cedar", "Sam, of Elm"]
    tab.click(css("[role=option]", text: "Ann, of Ash"))
    tab.click("Record it")

    tab.click("Record an earlier review")
    tab.type("Who did it?", "outside")
    tab.type("The parish's band then", "medium")
    tab.type("The examiner's name", " ")
    tab.click("Record it")
    expect tab.is_visible("Enter a name of up to 100 characters.")
    tab.type("The examiner's name", "Bo")
    tab.click("Record it")
    expect tab.has_text(css("dialog form"), "A treasurer here has that name.")
    tab.type("The examiner's name", "J. Finch")
    tab.click("Record it")
    expect tab.texts(css(".history small")) == ["J. Finch · Medium", "Ann · Large"]

    confirm_earlier(cast, di, 2025)
    tab.visit("/parishes")
    expect tab.texts(css(".waiting a")) == ["Dale, 2024 accounts"]
    tab.click("Dale, 2024 accounts")
    expect tab.texts(css(".history .badge"))
      == ["Before the app", "Confirmed", "Before the app", "Waiting"]
    expect not tab.is_visible("Remove the 2025 review")
    tab.click("Remove the 2024 review")
    tab.click("Remove it")
    expect tab.texts(css(".history small")) == ["J. Finch · Medium"]
  })
}

test "a parish's own people see its earlier reviews, with no way to record or remove one"
    with test_tabs {
  play(() => {
    cast = gather()
    sam = cast.add_sam()
    host = each(copy cast.bo, copy sam)
    cast.secretary.send(recording(cast.ann, host, 2025))
    tab = host.client.open_tab("/parishes/{host.parish_id}")
    expect tab.texts(css(".history small")) == ["Ann · Small"]
    for absent in ["Nobody has yet.", "Record an earlier review", "Remove the 2025 review"] {
      expect not tab.is_visible(absent)
    }
  })
}

// ## The first screen

test "a parish answers from its first screen, even if it has closed" with test_tabs {
  play(() => {
    cast = gather()
    Cast { secretary, ann, bo, di, .. } = cast
    secretary.send(Server.parishes.set_closed(di.parish_id, each(false, true)))
    secretary.send(recording(ann, di, 2024, band: :large))
    secretary.send(recording_outsider("J. Finch", di, 2025))
    (anns, dis) = (ann.client.open_tab("/"), di.client.open_tab("/"))
    expect anns.texts(css(".taken small")) == ["Large · 2024 accounts"]
    expect anns.texts(css(".taken .badge")) == ["Before the app", "Waiting"]
    expect anns.count(css(".to-confirm")) == 0
    expect not bo.client.open_tab("/").has_text(css("main"), "Before the app")
    expect bo.client.send(Server.parishes.one(di.parish_id)) fails e and e.kind is :not_found

    expect dis.texts(css(".to-confirm h2"))
      == ["Did J. Finch review your 2025 accounts?", "Did Ann review your 2024 accounts?"]
    expect dis.texts(css(".to-confirm p")) == [
      "Before the app · Outside examiner · Dale was then Small",
      "Before the app · Dale was then Large",
    ]

    dis.click("That's wrong for 2025")
    dis.click("Yes, it's wrong")
    dis.click("Confirm the 2024 review")
    dis.click("Yes, that's right")
    expect dis.count(css(".to-confirm")) == 0
    expect on_record(secretary, di.parish_id).map(it => (it.year, it.is_confirmed))
      == [(2024, true)]

    anns.reload()
    expect anns.texts(css(".taken .badge")) == ["Before the app", "Confirmed"]
    expect anns.texts(css(".ladder small"))
      == ["Open to you", "Open to you", "1 done", "Open to you"]
    expect not anns.has_text(css("main"), "@") and not dis.has_text(css("main"), "@")
  })
}
