import calls { Seen }
import test_tabs { css }
import server/scenarios { wait }
import ./account { signed_in }
import ./assigning { Pairing }
import ./cast { Cast, gather }
import ./main { play }
import ./offers { offer }
import ./reports { reporting }
import ./reviews

with scenarios, test_tabs

test "the board counts and lists each parish, with the largest first" {
  play(() => {
    cast = gather()
    Cast { secretary, ann, bo, cy, di } = cast
    cast.finish(ann, bo)
    cast.ask(di, ann)
    _ = secretary.send(Server.parishes.add("Elm", :small))
    secretary.send(
      Server.parishes.set_closed(secretary.send(Server.parishes.add("Fir", :small)), true)
    )
    offer(bo, 0)

    tab = secretary.open_tab("/")
    expect tab.address() == "/parishes"
    expect tab.texts(css(".stats dd")) == ["3", "1", "0", "1 of 5"]
    expect tab.texts(css("tbody td:first-child a")) == ["Dale", "Cedar", "Ash", "Box", "Elm", "Fir"]
    expect tab.texts(css("tbody em")) == ["Ann", "Cy"]
    expect tab.is_visible("See why for Dale")

    tab.click("Ask Ann to review Cedar")
    expect tab.texts(css(".stats dd")) == ["2", "2", "0", "1 of 5"]
    expect tab.texts(css("tbody .badge"))
      == ["Needs a reviewer", "Asked", "Asked", "Confirmed", "Needs a reviewer", "Closed"]
  })
}

test "a secretary asks everyone who is suggested, and they can all accept" {
  play(() => {
    cast = gather()
    tab = cast.secretary.open_tab("/parishes")
    tab.click("Ask all 2 suggested")
    tab.click("Ask them")
    for who in [copy cast.ann, copy cast.bo, copy cast.cy, copy cast.di] {
      for request in who.client.send(Server.reviews.mine()) {
        who.client.send(Server.reviews.accept(Seen.of(request.assignment)))
      }
    }

    tab.reload()
    expect tab.texts(css(".stats dd")) == ["2", "0", "2", "0 of 4"]
  })
}

test "if one of several requests can't be sent, none is" {
  play(() => {
    cast = gather()
    Cast { secretary, ann, bo, cy, di } = cast
    pairings = [
      Pairing { parish_id: ann.parish_id, reviewer_id: cy.id },
      Pairing { parish_id: di.parish_id, reviewer_id: bo.id },
    ]
    expect secretary.send(Server.assigning.ask_all(2026, pairings)) fails e
      and e.message.starts_with("Bo can't review Dale.")
    expect cy.client.send(Server.assigning.ask_all(2026, pairings[..1])) fails e
      and e.kind is :forbidden
    expect cy.client.send(Server.reviews.mine()).is_empty()
  })
}

test "a review is overdue on the day after it was due, and is still listed in the next year" {
  play(() => {
    cast = gather()
    cast.take_on(cast.ann, cast.bo)
    cast.finish(cast.cy, cast.ann)
    tab = cast.secretary.open_tab("/settings")
    tab.type("Reviews are due by", "2027-03-01")
    tab.click("Save")
    tab.click("Parishes")
    expect not tab.is_visible("Overdue")
    tab.close()
    wait(15h)
    later = signed_in("admin").open_tab("/parishes")
    expect later.count(css("tbody .badge", text: "Overdue")) == 1

    cast.open_next_year()
    later.reload()
    expect later.texts(css(".left-over a")) == ["Box, 2026 accounts"]
    expect later.count(css("tbody .badge", text: "Overdue")) == 0
  })
}

test "a review whose report is in still counts as being reviewed" {
  play(() => {
    cast = gather()
    cast.take_on(cast.ann, cast.bo)
    _ = cast.ann.client.send(reporting(cast.bo, "Receipts are missing"))
    tab = cast.secretary.open_tab("/parishes")
    expect tab.texts(css(".stats dd")) == ["3", "0", "1", "0 of 4"]
    expect tab.has_text(css("tbody tr:last-child"), "Awaiting confirmation")
  })
}
