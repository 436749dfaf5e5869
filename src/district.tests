import calls { ExportCall }
import test_tabs
import server/scenarios { TestClient, kill, start }
import ./account { joined, signed_in }
import ./assigning { Pairing }
import ./cast { Cast, accepting, gather, seen }
import ./main { play }
import ./offers { offering }
import ./outside
import ./parishes { resizing }

test "a new district starts with last year's accounts, and a restart keeps the year"
    with scenarios {
  play(() => {
    admin = signed_in("admin")
    expect admin.send(Server.district.overview()).year == 2026
    admin.send(Server.district.start_from(2024))
    kill()
    start([])
    expect admin.send(Server.district.overview()).year == 2024
    expect admin.send(Server.district.start_from(each(2023, 2028))) fails e
      and e.message == "Choose one of the last four years."
  })
}

test "a year is opened once, in its turn, and not before it has begun" with scenarios {
  play(() => {
    admin = signed_in("admin")
    expect admin.send(Server.district.open_year(2028)) fails e
      and e.message == "The 2027 accounts come first."
    admin.send(Server.district.open_year(2027))
    expect admin.send(Server.district.open_year(2027)) fails e
      and e.message == "The 2027 accounts have already been opened."
    expect admin.send(Server.district.open_year(2028)) fails e
      and e.message == "You can open 2028 once it has begun."
    expect joined("ann").send(Server.district.start_from(2025)) fails e and e.kind is :forbidden
  })
}

test "a secretary sets the due date, which moves on with the year" with scenarios, test_tabs {
  play(() => {
    tab = signed_in("admin").open_tab("/settings")
    tab.type("District's name", "Wensum Deanery")
    tab.type("Reviews are due by", "2027-05-31")
    tab.click("Save")
    tab.click("Open the 2027 accounts")
    tab.click("Move on")
    expect tab.is_visible("Reviewing the 2027 accounts")
    expect tab.is_visible("You can open 2028 once it has begun.")
    expect tab.value("Reviews are due by") == "2028-05-31"
    expect tab.value("District's name") == "Wensum Deanery"
  })
}

test "choosing a first year leaves the bands alone, and opening one moves them and a leap day on"
    with scenarios, test_tabs {
  play(() => {
    Cast { secretary, bo, .. } = gather()
    _ = bo.client.send(resizing(bo, :medium, next_band: :large))
    office = secretary.open_tab("/settings")
    office.type("First year", "2024")
    office.click("Start from that year")
    box = bo.client.open_tab("/parishes/{bo.parish_id}")
    expect box.is_checked("Medium") and box.value("Expected band for 2025") == "large"

    office.type("Reviews are due by", "2024-02-29")
    office.click("Save")
    office.click("Open the 2025 accounts")
    office.click("Move on")
    box.reload()
    expect box.is_checked("Large") and box.value("Expected band for 2026") == ""
    expect office.value("Reviews are due by") == "2025-02-28"
  })
}

test "a secretary is warned of the parishes that moving on would leave out"
    with scenarios, test_tabs {
  play(() => {
    cast = gather()
    cast.take_on(cast.ann, cast.bo)
    cast.ask(cast.cy, cast.ann)
    tab = cast.secretary.open_tab("/settings")
    expect not tab.is_visible("Start from that year")
    expect cast.secretary.send(Server.district.start_from(2024)) fails e
      and e.message.starts_with("Reviews have begun")
    tab.click("Open the 2027 accounts")
    expect tab.is_visible("3 parishes will have had no review for 2026. This can't be undone.")
  })
}

// Every call that's about the year that's open. Add a case for each new one.
type YearCall =
  | ask
  | ask_all
  | accept
  | arrange
  | cancel
  | offer
  | stop
  | resize
  | expect_band
  | withdraw

test "a call about one year goes through in that year, and never in the next" with scenarios {
  set_time_limit(2m)
  play(() => {
    cast = gather()
    Cast { secretary, ann, bo, cy, .. } = cast
    cast.ask(cy, ann)
    box = copy bo.parish_id
    pairing = Pairing { parish_id: box, reviewer_id: ann.id }
    match each(YearCall.all) {
      :ask => send_now_or_late(cast, secretary, Server.assigning.ask(2026, box, ann.id))
      :ask_all => send_now_or_late(cast, secretary, Server.assigning.ask_all(2026, [pairing]))
      :accept => send_now_or_late(cast, cy.client, accepting(cy, ann))
      :arrange => send_now_or_late(cast, secretary, Server.outside.arrange(2026, box, "Finch"))
      :cancel => send_now_or_late(cast, secretary, Server.outside.cancel(2026, box))
      :offer => send_now_or_late(cast, ann.client, offering(ann, 4, false))
      :stop => send_now_or_late(cast, ann.client, offering(ann, 2, true))
      :resize => send_now_or_late(cast, bo.client, resizing(bo, :large))
      :expect_band => send_now_or_late(cast, bo.client, resizing(bo, :small, next_band: :large))
      :withdraw => {
        cast.take_on(ann, bo)
        send_now_or_late(cast, secretary, Server.assigning.withdraw(seen(ann, bo)))
      }
    }
  })
}

fn send_now_or_late<T: Owned>(cast: Cast, client: TestClient, call: ExportCall<T>) {
  if each(true, false) {
    expect client.post_call(call).status() == 200
  } else {
    cast.open_next_year()
    expect client.post_call(call).status() is 400 | 404
  }
}
