// Ways that someone might try to get round an independent review.
import calls { Edit, Seen }
import tasks
import test_tabs { css }
import server/scenarios { TestClient, wait }
import ../share/bands { Band }
import ./applications { Player, treasurer }
import ./assigning { Pairing }
import ./board
import ./cast { Cast, accepting, gather, gather_for_race_at_box, seen }
import ./district
import ./home
import ./main { play }
import ./notices { mail_from, mail_to }
import ./offers { offer }
import ./outside
import ./parishes { Details, editing, resizing }
import ./people
import ./reports { ReportForm, reporting }
import ./reviews
import ./treasurers
import ./account

with scenarios

// ## Erasing a report

const report_stays = "That review's report has been handed in, so it stays on record."

test "a past year's reported review stays, and counts toward three years running" {
  play(() => {
    cast = gather(2024)
    Cast { secretary, ann, bo, .. } = cast
    cast.finish(ann, bo)
    cast.open_next_year()
    cast.take_on(ann, bo)
    _ = ann.client.send(reporting(bo, "Cash is missing", year: 2025))
    cast.open_next_year()

    reported = seen(ann, bo)
    expect ann.client.send(Server.reviews.decline(reported, "")) fails e
      and e.message == report_stays
    expect secretary.send(Server.assigning.withdraw(reported, was_warned: true)) fails e
      and e.message == report_stays
    expect cast.ask(ann, bo) fails e
      and e.message == "Ann can't review Box. It would be their third year running."
    expect bo.client.send(Server.reports.one(2025, bo.parish_id)).report.notes == "Cash is missing"
    bo.client.send(Server.reviews.confirm(reported))
  })
}

test "a reported review bars a swap, opens no band, and outlasts its parish's closing" {
  play(() => {
    cast = gather()
    Cast { secretary, ann, bo, di, .. } = cast
    cast.take_on(ann, bo)
    first = ann.client.send(reporting(bo, "Cash is missing"))
    expect secretary.send(Server.assigning.withdraw(seen(ann, bo))) fails e
      and e.message == report_stays
    expect cast.ask(bo, ann) fails e and e.message.contains("is reviewing theirs")

    corrected = Edit.of(first, ReportForm { ..first, notes: "Receipts are missing" })
    _ = ann.client.send(Server.reports.hand_in(2026, bo.parish_id, corrected))
    ladder = ann.client.send(Server.home.mine())?.ladder else []
    expect ladder.filter(it => it.is_open).map(it => it.band) == [:small]

    secretary.send(Server.parishes.set_closed(bo.parish_id, true))
    expect bo.client.send(Server.reports.one(2026, bo.parish_id)).report.notes
      == "Receipts are missing"

    cast.take_on(di, ann)
    di.client.send(Server.reviews.decline(seen(di, ann), ""))
    expect di.client.send(Server.reviews.mine()).is_empty()
  })
}

test "of a hand-in and a withdrawal that are sent at once, exactly one succeeds" {
  set_time_limit(2m)
  play(() => {
    (secretary, ann, bo) = gather_for_race_at_box()
    ann.client.send(accepting(ann, bo))
    racers = [
      ann.client.new_call(reporting(bo, "Cash is missing")),
      secretary.new_call(Server.assigning.withdraw(seen(ann, bo))),
    ]
    went_through = simulate(only: [], () => tasks.map(racers, it => it.send().status() == 200))
    expect went_through[0] != went_through[1]
    kept = ann.client.send(Server.reviews.mine()).first()?.assignment.stage
    expect kept == if went_through[0] { some(:reported) } else { none }
  })
}

test "a reviewer is warned before handing in, and then neither button is offered" with test_tabs {
  play(() => {
    cast = gather()
    cast.take_on(cast.ann, cast.bo)
    path = "/reviews/2026/{cast.bo.parish_id}"
    warning = "Once you hand this in, the review can't be given back or withdrawn. You can correct your report until the parish confirms."
    ann = cast.ann.client.open_tab(path)
    expect ann.is_visible(warning) and ann.is_visible("Give back Box")
    expect cast.secretary.open_tab(path).is_visible("Withdraw")

    ann.type("What did you find?", "in_order")
    ann.click("Hand in my report")
    expect ann.is_visible("Correct my report")
    expect not ann.is_visible(warning) and not ann.is_visible("Give back Box")
    expect not ann.is_visible("Withdraw")
    expect not cast.secretary.open_tab(path).is_visible("Withdraw")
  })
}

// ## Erasing a year that's over

const not_yours_to_drop = "A later year is open, so you can't give back or withdraw this review. Another secretary or admin has to."

const counts_for_no_rule = "A later year is open. If you withdraw this review, it will count for no rule, such as three years running, and nobody else can be given the 2024 accounts."

test "a reviewer can't win a third year by giving back the first, though a secretary may withdraw it"
    with test_tabs {
  play(() => {
    cast = gather(2024)
    sam = cast.add_sam()
    Cast { secretary, ann, bo, .. } = cast
    cast.take_on(ann, bo)
    as_in_2024 = seen(ann, bo)
    cast.open_next_year()
    cast.finish(ann, bo)
    cast.open_next_year()

    expect ann.client.send(Server.reviews.decline(as_in_2024, "")) fails e
      and e.message == not_yours_to_drop
    expect secretary.open_tab("/parishes").texts(css(".left-over a")) == ["Box, 2024 accounts"]
    expect cast.ask(ann, bo) fails e
      and e.message == "Ann can't review Box. It would be their third year running."
    cast.take_on(ann, sam)
    ann.client.send(Server.reviews.decline(seen(ann, sam), ""))

    path = "/reviews/2024/{bo.parish_id}"
    anns = ann.client.open_tab(path)
    expect anns.is_visible(not_yours_to_drop) and not anns.is_visible("Give back Box")
    sams = sam.client.open_tab(path)
    sams.click("Withdraw")
    expect sams.is_visible(counts_for_no_rule)
    sams.click("Withdraw it")
    cast.ask(ann, bo)
  })
}

test "a secretary can't drop their own review of a past year, but can still finish it"
    with test_tabs {
  play(() => {
    cast = gather()
    sam = cast.add_sam()
    Cast { secretary, ann, bo, .. } = cast
    cast.take_on(sam, bo)
    cast.take_on(sam, ann)
    cast.open_next_year()
    for host in [copy bo, copy ann] {
      shown = seen(sam, host)
      for call in [
        Server.reviews.decline(shown, ""),
        Server.assigning.withdraw(shown, was_warned: true),
      ] {
        expect sam.client.send(call) fails e and e.message == not_yours_to_drop
      }
    }

    tab = sam.client.open_tab("/reviews/2026/{bo.parish_id}")
    expect tab.texts(css("main header button")).is_empty()
    expect tab.texts(css(".for-another")) == [not_yours_to_drop]

    secretary.send(Server.assigning.withdraw(seen(sam, ann), was_warned: true))
    _ = sam.client.send(reporting(bo, "Cash is missing"))
    bo.client.send(Server.reviews.confirm(seen(sam, bo)))
    expect sam.client.send(Server.reviews.mine()).map(it => (it.parish_name, it.assignment.stage))
      == [("Box", :confirmed)]
  })
}

test "a withdrawal that was begun before a year is opened doesn't skip the warning" with test_tabs {
  play(() => {
    cast = gather(2024)
    sam = cast.add_sam()
    Cast { ann, bo, .. } = cast
    cast.take_on(ann, bo)
    tab = sam.client.open_tab("/reviews/2024/{bo.parish_id}")
    tab.click("Withdraw")
    expect not tab.is_visible(counts_for_no_rule)
    if each(true, false) {
      tab.set_network(:late_request(5s))
      tab.click("Withdraw it")
      cast.open_next_year()
    } else {
      cast.open_next_year()
      wait(1m)
      tab.click("Withdraw it")
    }

    wait(6s)
    expect ann.client.send(Server.reviews.mine()).size == 1
    expect tab.has_text(css("body"), "The district is now reviewing the 2025 accounts.")
  })
}

// ## Arranging your own parish's review

const for_another = "Elm is your own parish, so another secretary or admin has to do that."

test "asking all who are suggested leaves out a secretary's own parish" with test_tabs {
  play(() => {
    cast = gather()
    sam = cast.add_sam()
    (admins, sams) = (cast.secretary.open_tab("/parishes"), sam.client.open_tab("/parishes"))
    expect admins.count(css("tbody em")) == 3 and admins.is_visible("Ask all 3 suggested")
    expect admins.count(css("tbody button")) == 3
    expect sams.texts(css("tbody em")) == admins.texts(css("tbody em"))
    expect sams.count(css("tbody button")) == 2
    expect sams.has_text(css("tbody tr:last-child"), "Another secretary or admin has to ask")

    sams.click("Ask all 2 suggested")
    expect sams.is_visible("Send 2 requests?")
    sams.click("Ask them")
    expect sams.texts(css("tbody td:first-child a")) == ["Dale", "Cedar", "Ash", "Box", "Elm"]
    expect sams.texts(css("tbody .badge"))
      == ["Needs a reviewer", "Needs a reviewer", "Asked", "Asked", "Needs a reviewer"]
  })
}

test "a batch of requests that includes a secretary's own parish sends none" {
  play(() => {
    cast = gather()
    sam = cast.add_sam()
    rows = sam.client.send(Server.board.this_year()).rows
    pairings =
      rows.filter_map(row => Pairing { parish_id: row.id, reviewer_id: try row.suggested_id })
    expect pairings.size == 3 and pairings[2].parish_id == sam.parish_id
    expect sam.client.send(Server.assigning.ask_all(2026, pairings)) fails e
      and e.message == for_another
    expect sam.client.send(Server.board.this_year()).rows == rows
    cast.secretary.send(Server.assigning.ask_all(2026, pairings))
  })
}

test "a secretary doesn't choose who checks their own parish, or close it, even after a handover" {
  play(() => {
    cast = gather()
    sam = cast.add_sam()
    Cast { secretary, ann, .. } = cast
    elm = copy sam.parish_id
    secretary.send(Server.treasurers.set_serving(sam.id, each(true, false)))
    for call in [
      Server.outside.arrange(2026, elm, "J. Finch"),
      Server.outside.cancel(2026, elm),
      Server.parishes.set_closed(elm, true),
      Server.parishes.set_closed(elm, false),
      Server.assigning.ask(2026, elm, ann.id),
    ] {
      expect sam.client.send(call) fails e and e.kind is :forbidden and e.message == for_another
      secretary.send(call)
    }

    ann.client.send(accepting(ann, sam))
    withdrawing = Server.assigning.withdraw(seen(ann, sam))
    expect sam.client.send(withdrawing) fails e and e.message == for_another
    secretary.send(withdrawing)
  })
}

test "a secretary confirms their own parish's review, as any treasurer would" {
  play(() => {
    cast = gather()
    sam = cast.add_sam()
    cast.finish(cast.ann, sam)
    expect seen(cast.ann, sam).value.stage is :confirmed
  })
}

test "a secretary still ends a request for their own parish by opening a year, or if it's blocked" {
  play(() => {
    cast = gather()
    sam = cast.add_sam()
    Cast { ann, bo, .. } = cast
    offer(ann, 1)
    cast.ask(ann, sam)
    if each(true, false) {
      sam.client.send(Server.district.open_year(2027))
    } else {
      cast.take_on(sam, ann)
      sam.client.send(Server.assigning.ask(2026, bo.parish_id, ann.id))
    }

    expect not ann.client.send(Server.reviews.mine()).any(it => it.parish_name == "Elm")
  })
}

test "a secretary sees all of their own parish's screens, with words in place of the controls"
    with test_tabs {
  play(() => {
    cast = gather()
    sam = cast.add_sam()
    Cast { secretary, ann, bo, .. } = cast
    path = "/parishes/{sam.parish_id}"
    tab = sam.client.open_tab(path)
    expect tab.texts(css(".askable strong")) == ["Ann", "Bo", "Cy", "Di"]
    expect tab.texts(css("main button")) == ["Save"]
    expect tab.texts(css(".for-another")) == [
      "Only another secretary or admin can close your own parish.",
      "Only another secretary or admin can ask a reviewer or name an outside examiner for your own parish.",
      "Only another secretary or admin can record or remove an earlier review of your own parish.",
    ]

    secretary.send(Server.outside.arrange(2026, sam.parish_id, "J. Finch"))
    secretary.send(Server.parishes.set_closed(sam.parish_id, true))
    tab.reload()
    expect tab.texts(css("main button")) == ["Save"]
    expect tab.texts(css(".for-another")) == [
      "Only another secretary or admin can reopen your own parish.",
      "Only another secretary or admin can cancel that for your own parish.",
      "Only another secretary or admin can record or remove an earlier review of your own parish.",
    ]

    secretary.send(Server.parishes.set_closed(sam.parish_id, false))
    secretary.send(Server.outside.cancel(2026, sam.parish_id))
    cast.take_on(ann, sam)
    tab.visit("/reviews/2026/{sam.parish_id}")
    expect tab.texts(css("main button")) == ["Confirm it's done", "Send a reminder"]
    expect tab.texts(css(".for-another"))
      == ["Only another secretary or admin can withdraw a reviewer from your own parish."]

    tab.visit("/parishes/{bo.parish_id}")
    expect tab.is_visible("Mark as closed")
      and tab.is_visible("Ask Ann")
      and tab.is_visible("Record")
    expect tab.count(css(".for-another")) == 0
    expect bo.client.open_tab("/parishes/{bo.parish_id}").count(css(".for-another")) == 0
  })
}

// ## Making yourself the treasurer who confirms

test "an admin who applies for a parish has to be let in by another secretary" with test_tabs {
  play(() => {
    cast = gather()
    sam = cast.add_sam()
    Cast { secretary, ann, bo, .. } = cast
    cast.take_on(ann, bo)
    secretary.send(Server.applications.apply("Box", :small, ""))
    not_by_yourself = "Another secretary or admin has to let you in."
    tab = secretary.open_tab("/treasurers")
    expect tab.texts(css(".applicants button")) == ["Turn down"] and tab.is_visible(not_by_yourself)
    tab.visit("/join")
    expect tab.is_visible(not_by_yourself)

    waiting = secretary.send(Server.applications.waiting())
    expect secretary.send(Server.applications.let_in(Seen.of(waiting[0]))) fails e
      and e.kind is :forbidden
      and e.message == not_by_yourself
    expect secretary.send(Server.applications.waiting()) == waiting
    expect secretary.send(Server.reviews.confirm(seen(ann, bo))) fails e and e.kind is :not_found

    sam.client.open_tab("/treasurers").click("Let in Admin")
    expect secretary.send(Server.account.me()).parish_id == bo.parish_id
  })
}

test "a secretary who has handed over can't take the books back, or keep a report from their heir" {
  play(() => {
    cast = gather()
    sam = cast.add_sam()
    Cast { secretary, ann, bo, .. } = cast
    eve = treasurer(secretary, "Eve", "Elm", :small)
    sam.client.send(Server.treasurers.set_serving(sam.id, false))
    for call in [
      Server.treasurers.set_serving(eve.id, false),
      Server.treasurers.set_serving(sam.id, true),
    ] {
      expect sam.client.send(call) fails e and e.kind is :forbidden and e.message == for_another
    }

    cast.take_on(ann, eve)
    sent = mail_from(() => { _ = ann.client.send(reporting(eve, "Cash is missing")) })
    expect sent.map(it => (it.to, it.subject))
      == [("Eve", "Please read Ann's report on your 2026 accounts")]
    expect eve.client.send(Server.reports.one(2026, eve.parish_id)).report.notes
      == "Cash is missing"
    expect sam.client.send(Server.reviews.confirm(seen(ann, eve))) fails e and e.kind is :not_found

    for is_serving in [false, true] {
      sam.client.send(Server.treasurers.set_serving(bo.id, is_serving))
    }

    secretary.send(Server.treasurers.set_serving(sam.id, true))
    secretary.send(Server.treasurers.set_serving(eve.id, false))
    expect sam.client.send(Server.treasurers.set_serving(eve.id, true)) fails e
      and e.message == for_another
  })
}

test "the register says who can record or undo a handover at a secretary's own parish"
    with test_tabs {
  play(() => {
    cast = gather()
    sam = cast.add_sam()
    _ = treasurer(cast.secretary, "Eve", "Elm", :small)
    (to_record, to_undo) = (
      "Another secretary or admin has to record a handover",
      "Another secretary or admin has to undo the handover",
    )

    tab = sam.client.open_tab("/treasurers")
    expect tab.texts(css(".for-another")) == [to_record]
    expect not tab.is_visible("Record handover for Eve")
    tab.click("Record handover for Sam")
    expect tab.texts(css(".for-another")) == [to_record, to_undo]
    expect tab.count(css("tbody button")) == 4

    admins = cast.secretary.open_tab("/treasurers")
    expect admins.count(css("tbody button")) == 6 and admins.count(css(".for-another")) == 0
  })
}

test "disabling an account records a handover even at a secretary's own parish, and others hear" {
  play(() => {
    cast = gather()
    sam = cast.add_sam()
    eve = treasurer(cast.secretary, "Eve", "Elm", :small)
    expect mail_to("admin", () => sam.client.send(Server.people.set_disabled(eve.id, true)))
      == ["Sam has disabled Eve's account"]
    expect cast.secretary.send(Server.parishes.one(eve.parish_id)).treasurers == ["Sam"]
  })
}

// ## Lowering your own parish's band

const cannot_lower = "Only a secretary or admin from outside this parish can lower its band."

fn details(client: TestClient, host: Player) -> Details {
  client.send(Server.parishes.one(host.parish_id)).details
}

// Resizes the parish, and checks that just that was saved.
fn set_bands(client: TestClient, host: Player, band: Band, next_band: Band?) {
  wanted = Details { ..details(client, host), band, next_band }
  _ = client.send(resizing(host, band, next_band: next_band))
  expect details(client, host) == wanted
}

test "a treasurer raises their parish's band, but only a secretary from outside it lowers that" {
  play(() => {
    cast = gather()
    sam = cast.add_sam()
    Cast { secretary, di, .. } = cast
    dale = Details { name: "Dale", band: :large, next_band: none }
    shrinking = editing(di.client, di.parish_id, saved => Details {
      ..saved,
      name: "Little Dale",
      band: :small,
    })

    expect di.client.send(shrinking) fails e and e.message == cannot_lower
    expect set_bands(di.client, di, :large, :medium) fails e and e.message == cannot_lower
    expect details(di.client, di) == dale

    set_bands(di.client, di, :large, :largest)
    expect set_bands(di.client, di, :large, none) fails e and e.message == cannot_lower
    set_bands(sam.client, di, :medium, none)

    secretary.send(Server.treasurers.set_serving(sam.id, each(true, false)))
    set_bands(sam.client, sam, :medium, none)
    expect set_bands(sam.client, sam, :small, none) fails e and e.message == cannot_lower
    set_bands(secretary, sam, :small, none)
  })
}

test "a lower band that was agreed can be saved again, and takes over whoever opens the year" {
  play(() => {
    cast = gather()
    sam = cast.add_sam()
    set_bands(cast.secretary, sam, :large, :small)
    set_bands(sam.client, sam, :large, :small)
    set_bands(sam.client, sam, :large, :medium)
    sam.client.send(Server.district.open_year(2027))
    expect details(sam.client, sam) == Details { name: "Elm", band: :medium, next_band: none }
  })
}

test "a parish's form says who can lower a band, and shows the refusal at that field"
    with test_tabs {
  play(() => {
    cast = gather()
    tab = cast.di.client.open_tab("/parishes/{cast.di.parish_id}")
    expect tab.is_visible(
      "Only a secretary or admin from outside this parish can lower either band. “The same” means the band for 2026."
    )

    is_this_year = each(true, false)
    if is_this_year { tab.click("Small") } else { tab.type("Expected band for 2027", "medium") }
    tab.click("Save")
    expect tab.is_visible(cannot_lower)
    expect tab.is_focused("Expected band for 2027") == not is_this_year
    expect tab.texts(css("hgroup p")) == ["Large · Kept by Di"]
  })
}
