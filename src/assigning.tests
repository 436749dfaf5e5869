import test_tabs { css }
import server/scenarios { TestClient }
import ./cast { Cast, gather, seen }
import ./district
import ./main { play }
import ./offers { offer }
import ./parishes { resizing }
import ./reviews

with scenarios, test_tabs

test "a secretary sees who could review a parish, and why the others can't" {
  play(() => {
    cast = gather()
    Cast { secretary, ann, bo, cy, di } = cast
    cast.ask(cy, ann)
    cy.client.send(Server.reviews.decline(seen(cy, ann), "Too far to drive"))
    cast.ask(ann, bo)

    tab = secretary.open_tab("/parishes/{ann.parish_id}")
    expect tab.texts(css(".askable strong")) == ["Di", "Bo", "Cy"]
    expect tab.texts(css(".askable small")) == [
      "This would open the next band to them.",
      "This parish's treasurer has been asked to review theirs. Only one of them can accept.",
      "They declined: “Too far to drive”",
    ]
    tab.click("1 volunteer can't be asked")
    expect tab.texts(css(".ruled-out small")) == ["It's their own parish."]

    tab.click("Ask Di")
    expect tab.texts(css(".history small")) == ["Di"] and tab.count(css(".askable")) == 0
    expect di.client.send(Server.reviews.mine()).size == 1
  })
}

test "a secretary withdraws a reviewer, and is taken to choose another" {
  play(() => {
    cast = gather()
    cast.take_on(cast.ann, cast.bo)
    path = "/reviews/2026/{cast.bo.parish_id}"
    expect not cast.bo.client.open_tab(path).is_visible("Withdraw")
    tab = cast.secretary.open_tab(path)
    tab.click("Withdraw")
    tab.click("Withdraw it")
    expect tab.is_visible("Choose a reviewer for 2026")
    expect cast.ann.client.send(Server.reviews.mine()).is_empty()
  })
}

test "clearing away a blocked request isn't held against the reviewer" {
  play(() => {
    cast = gather()
    Cast { secretary, ann, bo, .. } = cast
    cast.ask(bo, ann)
    cast.take_on(ann, bo)
    bo.client.send(Server.reviews.decline(seen(bo, ann), ""))
    secretary.send(Server.assigning.withdraw(seen(ann, bo)))
    listed = secretary.send(Server.assigning.candidates(ann.parish_id)).candidates
    expect listed.first_where(it => it.name == "Bo")?.fit == :steps_up
  })
}

test "a secretary can read why someone declined, though they've stopped offering" {
  play(() => {
    cast = gather()
    Cast { secretary, ann, bo, .. } = cast
    cast.ask(ann, bo)
    ann.client.send(Server.reviews.decline(seen(ann, bo), "I'm in hospital"))
    offer(ann, 0)
    expect secretary.open_tab("/parishes/{bo.parish_id}").screen().contains("I'm in hospital")
  })
}

test "only someone's latest reason for declining is listed, and none if they gave none" {
  play(() => {
    cast = gather()
    Cast { secretary, ann, bo, .. } = cast
    for reason in ["Too far", "I'm away", ""] {
      cast.ask(ann, bo)
      ann.client.send(Server.reviews.decline(seen(ann, bo), reason))
      tab = secretary.open_tab("/parishes/{bo.parish_id}")
      listed: List<Text> = if reason == "" { [] } else { ["“{reason}” Ann · 2026 accounts"] }
      expect tab.texts(css("li")).filter(it => it.starts_with("“")) == listed
      expect tab.is_visible("Why people declined") == (reason != "")
    }
  })
}

type Event = nothing | stops_offering | is_full | parish_grows | is_replaced | year_ends

test "a reason for declining stays on that parish's screen, for secretaries only" {
  set_time_limit(2m)
  play(() => {
    cast = gather()
    Cast { secretary, ann, bo, cy, di } = cast
    (event, is_past_year) = (each(Event.all), each(false, true))
    if is_past_year { secretary.send(Server.district.start_from(2025)) }
    cast.take_on(di, bo)
    di.client.send(Server.reviews.decline(seen(di, bo), "The books are missing"))
    if is_past_year { cast.open_next_year() }
    match event {
      :nothing => {}
      :stops_offering => offer(di, 0)
      :is_full => {
        offer(di, 1)
        cast.ask(di, ann)
      }
      :parish_grows => _ = bo.client.send(resizing(bo, :large))
      :is_replaced => cast.take_on(cy, bo)
      :year_ends => cast.open_next_year()
    }

    expect shows_reason(secretary, bo.parish_id)
    expect not shows_reason(secretary, ann.parish_id) and not shows_reason(bo.client, bo.parish_id)
  })
}

fn shows_reason(client: TestClient, parish_id: Str) -> Bool {
  client.open_tab("/parishes/{parish_id}").screen().contains("The books are missing")
}
