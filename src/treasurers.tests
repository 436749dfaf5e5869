import calls { Seen }
import test_tabs { css }
import server/scenarios
import ./applications { treasurer }
import ./cast { Cast, gather, seen }
import ./main { play }
import ./notices { mail_from, mail_to }
import ./offers { offer }
import ./reviews
import ./reports { reporting }
import ./people
import ./parishes

with scenarios

test "the register shows each treasurer's reach, record and load" with test_tabs {
  play(() => {
    cast = gather(2025)
    Cast { secretary, ann, bo, cy, di } = cast
    cast.finish(ann, bo)
    cast.open_next_year()
    cast.take_on(ann, cy)
    offer(bo, 0)
    offer(cy, 1, is_stopping: true)
    tab = secretary.open_tab("/treasurers")
    expect tab.texts(css("tbody strong")) == ["Ann", "Bo", "Cy", "Di"]
    expect tab.texts(css("tbody .band")) == ["Medium", "Small", "Small", "Small"]
    expect tab.texts(css("tbody td.finished")) == ["1", "0", "0", "0"]
    expect tab.texts(css("tbody .load"))
      == ["1 of 2 offered", "Not offering", "0 of 1 offered", "0 of 2 offered"]
    expect tab.count(css("tbody small", text: "Then stopping")) == 1
  })
}

test "someone who has handed over can still review, but can't speak for their parish"
    with test_tabs {
  play(() => {
    cast = gather()
    Cast { secretary, ann, bo, cy, .. } = cast
    cast.take_on(cy, ann)
    secretary.open_tab("/treasurers").click("Record handover for Ann")
    expect ann.client.send(Server.reviews.confirm(seen(cy, ann))) fails e and e.kind is :not_found
    expect ann.client.send(Server.reports.one(2026, ann.parish_id)) fails e and e.kind is :not_found
    expect ann.client.send(Server.treasurers.set_serving(ann.id, true)) fails e
      and e.kind is :forbidden
    cast.take_on(ann, bo)
  })
}

test "someone whose account is disabled can't be asked" {
  play(() => {
    cast = gather()
    cast.secretary.send(Server.people.set_disabled(cast.ann.id, true))
    expect cast.ask(cast.ann, cast.bo) fails e and e.message.contains("hasn't offered")
  })
}

// ## Making yourself the treasurer who confirms

test "an admin who applies for a parish has to be let in by another secretary" with test_tabs {
  play(() => {
    cast = gather()
    sam = cast.add_sam()
    Cast { secretary, ann, bo, .. } = cast
    cast.take_on(ann, bo)
    secretary.send(Server.applications.apply("Box", :small, ""))
    for_another = "Another secretary or admin has to let you in."
    tab = secretary.open_tab("/treasurers")
    expect tab.texts(css(".applicants button")) == ["Turn down"] and tab.is_visible(for_another)
    tab.visit("/join")
    expect tab.is_visible(for_another)

    waiting = secretary.send(Server.applications.waiting())
    expect secretary.send(Server.applications.let_in(Seen.of(waiting[0]))) fails e
      and e.kind is :forbidden
      and e.message == for_another
    expect secretary.send(Server.applications.waiting()) == waiting
    expect secretary.send(Server.reviews.confirm(seen(ann, bo))) fails e and e.kind is :not_found

    sam.client.open_tab("/treasurers").click("Let in Admin")
    expect secretary.send(Server.account.me()).parish_id == bo.parish_id
  })
}

test "a secretary who has handed over can't take the books back, or keep a report from their heir" {
  play(() => {
    cast = gather()
    sam = cast.add_sam()
    Cast { secretary, ann, bo, .. } = cast
    eve = treasurer(secretary, "Eve", "Elm", :small)
    sam.client.send(Server.treasurers.set_serving(sam.id, false))
    for_another = "Elm is your own parish, so another secretary or admin has to do that."
    for call in [
      Server.treasurers.set_serving(eve.id, false),
      Server.treasurers.set_serving(sam.id, true),
    ] {
      expect sam.client.send(call) fails e and e.kind is :forbidden and e.message == for_another
    }

    cast.take_on(ann, eve)
    sent = mail_from(() => { _ = ann.client.send(reporting(eve, "Cash is missing")) })
    expect sent.map(it => (it.to, it.subject))
      == [("Eve", "Please read Ann's report on your 2026 accounts")]
    expect eve.client.send(Server.reports.one(2026, eve.parish_id)).report.notes
      == "Cash is missing"
    expect sam.client.send(Server.reviews.confirm(seen(ann, eve))) fails e and e.kind is :not_found

    for is_serving in [false, true] {
      sam.client.send(Server.treasurers.set_serving(bo.id, is_serving))
    }

    secretary.send(Server.treasurers.set_serving(sam.id, true))
    secretary.send(Server.treasurers.set_serving(eve.id, false))
    expect sam.client.send(Server.treasurers.set_serving(eve.id, true)) fails e
      and e.message == for_another
  })
}

test "the register says who can record or undo a handover at a secretary's own parish"
    with test_tabs {
  play(() => {
    cast = gather()
    sam = cast.add_sam()
    _ = treasurer(cast.secretary, "Eve", "Elm", :small)
    (to_record, to_undo) = (
      "Another secretary or admin has to record a handover",
      "Another secretary or admin has to undo the handover",
    )

    tab = sam.client.open_tab("/treasurers")
    expect tab.texts(css(".for-another")) == [to_record]
    expect not tab.is_visible("Record handover for Eve")
    tab.click("Record handover for Sam")
    expect tab.texts(css(".for-another")) == [to_record, to_undo]
    expect tab.count(css("tbody button")) == 4

    admins = cast.secretary.open_tab("/treasurers")
    expect admins.count(css("tbody button")) == 6 and admins.count(css(".for-another")) == 0
  })
}

test "disabling an account records a handover even at a secretary's own parish, and others hear" {
  play(() => {
    cast = gather()
    sam = cast.add_sam()
    eve = treasurer(cast.secretary, "Eve", "Elm", :small)
    expect mail_to("admin", () => sam.client.send(Server.people.set_disabled(eve.id, true)))
      == ["Sam has disabled Eve's account"]
    expect cast.secretary.send(Server.parishes.one(eve.parish_id)).treasurers == ["Sam"]
  })
}
