// Each of these plays a scene twice, changing only a secret, and fails if any route then sends an
// outsider something different. The outsiders are those who come closest to being let in on it.
import calls { Edit, Seen }
import server/scenarios { TestClient, anonymous }
import server/two_worlds
import ./account { joined, signed_in }
import ./applications { Player, treasurer }
import ./assigning
import ./cast { Cast, gather, seen }
import ./earlier { recording }
import ./main { play }
import ./offers { Offer }
import ./parishes { resizing }
import ./people { invited }
import ./reminders { reminding }
import ./reports { ReportForm, reporting }
import ./reviews
import ./summaries { Assignment, EarlierSummary }
import ./treasurers

with scenarios

test "only a secretary can tell what a member's email address is" {
  set_time_limit(5m)
  two_worlds.run(play, worlds => {
    (admin, (bo, _)) = (signed_in("admin"), invited("bo"))
    _ = worlds.secretly_either(
      owner: admin,
      outsiders: [bo, anonymous()],
      () => admin.post_call(Server.people.invite("Ann", "ann@example.com", :member)),
      () => admin.post_call(Server.people.invite("Ann", "amy@example.com", :member)),
    )
  })
}

test "another treasurer can't tell what a report says" {
  set_time_limit(5m)
  two_worlds.run(play, worlds => {
    cast = gather()
    Cast { ann, bo, cy, .. } = cast
    cast.take_on(ann, bo)
    cast.take_on(cy, ann)
    _ = worlds.secretly_either(
      owner: ann.client,
      outsiders: [copy cy.client, anonymous()],
      () => ann.client.post_call(reporting(bo, "Cash is missing")),
      () => ann.client.post_call(reporting(bo, "Receipts are lost")),
    )
    _ = cy.client.post_call(Server.reports.one(2026, bo.parish_id))
    _ = cy.client.post_call(reporting(bo, "Cash is missing"))
  })
}

test "a parish's former treasurer and former reviewer can't tell what a report checked or found" {
  set_time_limit(5m)
  two_worlds.run(play, worlds => {
    cast = gather(2025)
    Cast { secretary, ann, bo, cy, .. } = cast
    former = treasurer(secretary, "Flo", "Box", :small)
    cast.finish(cy, bo)
    cast.open_next_year()
    cast.take_on(ann, bo)
    secretary.send(Server.treasurers.set_serving(former.id, false))

    handing_in = [
      ReportForm { checked: [:bank, :totals], finding: :in_order, notes: "Seen" },
      ReportForm { checked: [:giving], finding: :concerns, notes: "Seen" },
    ].map(report => Server.reports.hand_in(2026, bo.parish_id, Edit.of(ReportForm {}, report)))
    _ = worlds.secretly_either(
      owner: bo.client,
      outsiders: [copy former.client, copy cy.client],
      () => ann.client.post_call(handing_in[0]),
      () => ann.client.post_call(handing_in[1]),
    )

    for client in [copy former.client, copy cy.client] {
      _ = client.post_call(Server.reports.one(2026, bo.parish_id))
      _ = client.post_call(handing_in[0])
    }
  })
}

test "nobody can tell a treasurer's phone number before they share an accepted review" {
  set_time_limit(5m)
  two_worlds.run(play, worlds => {
    cast = gather()
    Cast { ann, bo, cy, di, .. } = cast
    cast.take_on(di, ann)
    di.client.send(Server.reviews.decline(seen(di, ann), ""))
    cast.ask(cy, ann)
    cast.ask(ann, bo)

    saved = ann.client.send(Server.offers.mine()) else panic("she's a treasurer")
    changing = ["555 0100", "555 0199"].map(
      phone => Server.offers.update(2026, Edit.of(saved, Offer { ..saved, phone }))
    )

    _ = worlds.secretly_either(
      owner: ann.client,
      outsiders: [copy bo.client, copy cy.client, copy di.client],
      () => ann.client.post_call(changing[0]),
      () => ann.client.post_call(changing[1]),
    )

    _ = bo.client.post_call(Server.reports.one(2026, bo.parish_id))
    _ = cy.client.post_call(Server.reports.one(2026, ann.parish_id))
    _ = di.client.post_call(Server.reports.one(2026, ann.parish_id))
  })
}

test "neither the parish nor its next reviewer can tell why someone declined" {
  set_time_limit(5m)
  two_worlds.run(play, worlds => {
    cast = gather()
    Cast { secretary, ann, bo, cy, .. } = cast
    cast.take_on(ann, bo)  // so that the parish knows who is declining
    request = seen(ann, bo)
    _ = worlds.secretly_either(
      owner: secretary,
      outsiders: [copy bo.client, copy cy.client],
      () => ann.client.post_call(Server.reviews.decline(request, "Too far")),
      () => ann.client.post_call(Server.reviews.decline(request, "Bo is rude")),
    )

    cast.take_on(cy, bo)
    _ = cy.client.post_call(Server.reports.one(2026, bo.parish_id))
    _ = bo.client.post_call(Server.reports.one(2026, bo.parish_id))
    _ = secretary.post_call(Server.assigning.reasons(bo.parish_id))
    _ = bo.client.post_call(Server.assigning.reasons(bo.parish_id))
  })
}

test "a parish can't tell who has been asked to review it" {
  set_time_limit(5m)
  two_worlds.run(play, worlds => {
    cast = gather()
    Cast { secretary, ann, bo, cy, di } = cast
    cast.ask(bo, ann)  // A request to Ann then crosses this one.
    _ = worlds.secretly_either(
      owner: secretary,
      outsiders: [copy bo.client, copy di.client],
      () => secretary.post_call(Server.assigning.ask(2026, bo.parish_id, ann.id)),
      () => secretary.post_call(Server.assigning.ask(2026, bo.parish_id, cy.id)),
    )

    pry(bo, secretary, guess: ann)
  })
}

test "a parish can't tell whether anyone has been asked to review it" {
  set_time_limit(5m)
  two_worlds.run(play, worlds => {
    cast = gather()
    Cast { secretary, ann, bo, .. } = cast
    cast.ask(bo, ann)
    _ = worlds.secretly(
      owner: secretary,
      outsiders: [copy bo.client, joined("mal"), anonymous()],
      () => secretary.post_call(Server.assigning.ask(2026, bo.parish_id, ann.id)),
    )

    pry(bo, secretary, guess: ann)
  })
}

test "a parish's former treasurer and present reviewer can't tell whether it has an earlier review" {
  set_time_limit(5m)
  two_worlds.run(play, worlds => {
    cast = gather()
    Cast { secretary, ann, bo, cy, .. } = cast
    former = treasurer(secretary, "Flo", "Box", :small)
    secretary.send(Server.treasurers.set_serving(former.id, false))
    cast.take_on(cy, bo)
    _ = worlds.secretly(
      owner: bo.client,
      outsiders: [copy former.client, copy cy.client],
      () => secretary.post_call(recording(ann, bo, 2025)),
    )

    guess = Seen.of(EarlierSummary {
      id: "2025/{bo.parish_id}",
      year: 2025,
      parish_id: bo.parish_id,
      parish_name: "Box",
      checker: :treasurer(ann.id),
      checker_name: "Ann",
      band: :small,
      is_confirmed: false,
    })

    for client in [copy former.client, copy cy.client] {
      _ = client.post_call(Server.parishes.one(bo.parish_id))
      _ = client.post_call(Server.earlier.confirm(guess))
      _ = client.post_call(Server.earlier.dispute(guess))
      _ = client.post_call(Server.earlier.remove(guess))
    }
  })
}

test "neither side of a review can tell from the app whether it has had a reminder" {
  set_time_limit(5m)
  two_worlds.run(play, worlds => {
    cast = gather()
    Cast { secretary, ann, bo, .. } = cast
    cast.take_on(ann, bo)
    call = reminding(ann, bo)
    _ = worlds.secretly(
      owner: secretary,
      outsiders: [copy ann.client, copy bo.client],
      () => secretary.post_call(call),
    )

    for client in [copy ann.client, copy bo.client] {
      _ = client.post_call(Server.reports.one(2026, bo.parish_id))
      _ = client.post_call(call)
    }
  })
}

// The host tries each step on a request that they've made up, and then a band that would block it.
// They try to put that back, and the secretary does.
fn pry(host: Player, secretary: TestClient, guess: Player) {
  request = Seen.of(Assignment {
    year: 2026,
    parish_id: host.parish_id,
    reviewer_id: guess.id,
    band: :small,
    stage: :asked,
    since: Moment.epoch(),
  })

  _ = host.client.post_call(Server.reviews.accept(request))
  _ = host.client.post_call(Server.reviews.decline(request, ""))
  _ = host.client.post_call(Server.reviews.confirm(request))
  _ = host.client.post_call(Server.reports.one(2026, host.parish_id))
  _ = host.client.post_call(reporting(host, "Forged"))
  _ = host.client.post_call(resizing(host, :large))
  _ = host.client.post_call(resizing(host, :small))
  _ = secretary.post_call(resizing(host, :small))
}
