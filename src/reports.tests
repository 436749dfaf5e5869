import calls { ExportCall }
import test_tabs { css }
import server/scenarios { TestClient }
import ./applications { Player }
import ./assigning
import ./cast { Cast, accepting, gather, seen }
import ./main { play }
import ./notices { mail_to }
import ./reviews

with scenarios

// The call that hands in a first report on the host's accounts.
pub fn reporting(host: Player, notes: LongNote, year: Int = 2026) -> ExportCall<ReportForm> {
  report = ReportForm { checked: [:bank], finding: :concerns, notes }
  Server.reports.hand_in(year, host.parish_id, Edit.of(ReportForm {}, report))
}

test "a reviewer hands in a report, which the parish reads and confirms" with test_tabs {
  play(() => {
    cast = gather()
    cast.take_on(cast.ann, cast.bo)
    ann = cast.ann.client.open_tab("/reviews/2026/{cast.bo.parish_id}")
    expect ann.texts(css(".contacts a")) == ["Ann@example.com", "Bo@example.com"]
    expect not ann.is_visible("Confirm it's done")
    ann.click("Payments")
    ann.click("Hand in my report")
    expect ann.is_visible("Say what you found.")
    ann.type("What did you find?", "suggestions")
    ann.click("Hand in my report")
    expect ann.is_visible("Tell the parish what to look into.")
    ann.type("Notes for the parish", "Keep the receipts together.")
    ann.click("Hand in my report")

    bo = cast.bo.client.open_tab("/reviews/2026/{cast.bo.parish_id}")
    expect bo.is_visible("In order, with suggestions")
      and bo.is_visible("Keep the receipts together.")
    expect bo.texts(css(".checks li:not(.muted) div")) == ["Payments"]
    bo.click("Confirm it's done")
    bo.click("Yes, it's done")
    expect bo.is_visible("On March 1, 2027, the parish confirmed that Ann had finished.")
  })
}

test "only the reviewer writes a report, once they've accepted" {
  play(() => {
    cast = gather()
    Cast { secretary, ann, bo, cy, .. } = cast
    cast.ask(cy, ann)
    expect cy.client.send(reporting(ann, "Early")) fails e
      and e.message == "Accept the request first."
    if each(true, false) { cast.take_on(ann, bo) } else { cast.finish(ann, bo) }
    for client in [copy secretary, copy bo.client, copy cy.client] {
      expect client.send(reporting(bo, "Forged")) fails e and e.kind is :not_found
    }
  })
}

test "a parish that confirms at once still gets a first report, in any year" with test_tabs {
  play(() => {
    cast = gather()
    Cast { ann, bo, .. } = cast
    cast.finish(ann, bo)
    confirmed = seen(ann, bo).value
    if each(false, true) { cast.open_next_year() }

    tab = ann.client.open_tab("/reviews/2026/{bo.parish_id}")
    expect tab.has_text(css("form .alert"), "your report can't be corrected")
    tab.type("What did you find?", "concerns")
    tab.type("Notes for the parish", "Cash is missing")
    expect mail_to("Bo", () => tab.click("Hand in my report"))
      == ["Please read Ann's report on your 2026 accounts"]
    expect tab.is_visible("The reviewer's report") and not tab.is_visible("Correct my report")

    shown = bo.client.send(Server.reports.one(2026, bo.parish_id))
    expect shown.report == ReportForm { finding: :concerns, notes: "Cash is missing" }
    expect shown.summary.assignment == confirmed
  })
}

test "a report can't be corrected once it's in and confirmed, whichever came first" {
  play(() => {
    cast = gather()
    Cast { ann, bo, di, .. } = cast
    cast.finish(ann, bo)
    first = ann.client.send(reporting(bo, "Cash is missing"))
    cast.take_on(di, ann)
    _ = di.client.send(reporting(ann, "Cash is missing"))
    ann.client.send(Server.reviews.confirm(seen(di, ann)))

    corrected = Edit.of(first, ReportForm { ..first, notes: "It turned up" })
    for (reviewer, host) in [(copy ann, copy bo), (copy di, copy ann)] {
      expect reviewer.client.send(Server.reports.hand_in(2026, host.parish_id, corrected)) fails e
        and e.message == "The parish has confirmed this review, so its report can't be changed."
      expect host.client.send(Server.reports.one(2026, host.parish_id)).report == first
    }
  })
}

test "a parish doesn't confirm a report that it hasn't seen" {
  play(() => {
    cast = gather()
    Cast { ann, bo, .. } = cast
    cast.take_on(ann, bo)
    first = ann.client.send(reporting(bo, "A small thing"))
    as_read = seen(ann, bo)
    corrected = Edit.of(first, ReportForm { ..first, notes: "A large thing" })
    _ = ann.client.send(Server.reports.hand_in(2026, bo.parish_id, corrected))
    expect bo.client.send(Server.reviews.confirm(as_read)) fails e and e.code == "changed_elsewhere"
  })
}

test "a withdrawn reviewer loses the review, and the next one sees no contacts until they accept" {
  play(() => {
    cast = gather()
    Cast { secretary, ann, bo, cy, .. } = cast
    reading = Server.reports.one(2026, bo.parish_id)
    cast.take_on(ann, bo)
    expect cy.client.send(reading) fails e and e.kind is :not_found

    secretary.send(Server.assigning.withdraw(seen(ann, bo)))
    cast.ask(cy, bo)
    expect ann.client.send(reading) fails e and e.kind is :not_found
    expect bo.client.send(reading) fails e and e.kind is :not_found
    expect cy.client.send(reading).report == ReportForm {}
    expect cy.client.send(reading).contacts.is_empty()

    cy.client.send(accepting(cy, bo))
    _ = cy.client.send(reporting(bo, "Cash is missing"))
    expect secretary.send(reading).report.notes == "Cash is missing"
    expect ann.client.send(reading) fails e and e.kind is :not_found
  })
}

// The email address and phone number of each person that a review's screen shows.
fn contacts_on(client: TestClient, year: Int, host: Player) -> List<Text> {
  full = client.send(Server.reports.one(year, host.parish_id))
  full.contacts.map(it => "{it.email} {it.phone}")
}

test "a review stops sharing contact details once it's confirmed and a later year is open"
    with test_tabs {
  play(() => {
    cast = gather(2025)
    sam = cast.add_sam()
    Cast { secretary, ann, bo, di, .. } = cast
    cast.finish(ann, bo)
    cast.take_on(di, ann)
    ann_and_bo: List<Text> = ["Ann@example.com 01603 496000", "Bo@example.com 01603 496000"]
    di_and_ann: List<Text> = ["Di@example.com 01603 496000", "Ann@example.com 01603 496000"]
    expect contacts_on(ann.client, 2025, bo) == ann_and_bo
    expect contacts_on(bo.client, 2025, bo) == ann_and_bo

    cast.open_next_year()
    expect contacts_on(ann.client, 2025, bo).is_empty()
    expect contacts_on(bo.client, 2025, bo).is_empty()
    expect contacts_on(secretary, 2025, bo) == ann_and_bo
    expect contacts_on(sam.client, 2025, bo) == ann_and_bo
    tab = ann.client.open_tab("/reviews/2025/{bo.parish_id}")
    expect tab.is_visible("Where it stands") and not tab.is_visible("Get in touch")

    expect contacts_on(di.client, 2025, ann) == di_and_ann
    expect contacts_on(ann.client, 2025, ann) == di_and_ann
    ann.client.send(Server.reviews.confirm(seen(di, ann)))
    expect contacts_on(di.client, 2025, ann).is_empty()
    expect contacts_on(ann.client, 2025, ann).is_empty()
  })
}
