import calls { ExportCall }
import test_tabs
import server/scenarios { wait }
import ./account { joined, signed_in }
import ./applications { Player, treasurer }
import ./main { play }
import ./district

pub fn offer(who: Player, places: Places, is_stopping: Bool = false) {
  _ = who.client.send(offering(who, places, is_stopping))
}

// The call that someone's screen would make now.
pub fn offering(who: Player, places: Places, is_stopping: Bool) -> ExportCall<Offer> {
  saved = who.client.send(Server.offers.mine()) else panic("they're a treasurer")
  year = who.client.send(Server.district.overview()).year
  Server.offers.update(year, Edit.of(saved, Offer { ..saved, places, is_stopping }))
}

test "a treasurer offers to review" with scenarios, test_tabs {
  play(() => {
    ann = treasurer(signed_in("admin"), "ann", "Ash", :small)
    tab = ann.client.open_tab("/")
    expect tab.is_visible("Nobody can ask you to review until you offer to.")
    tab.type("How many parishes could you review?", "2")
    tab.type("Your phone number (optional)", "555 0100")
    tab.click("Save my offer")
    expect ann.client.send(Server.offers.mine())
      == Offer { places: 2, is_stopping: false, phone: "555 0100" }
  })
}

test "an offer stands from year to year, unless they said that they were stopping" with scenarios {
  play(() => {
    (admin, is_stopping) = (signed_in("admin"), each(false, true))
    ann = treasurer(admin, "ann", "Ash", :small)
    offer(ann, 2, is_stopping: is_stopping)
    expect ann.client.send(Server.offers.mine())?.places == 2
    admin.send(Server.district.open_year(2027))
    expect ann.client.send(Server.offers.mine())?.places == (if is_stopping { 0 } else { 2 })
    offer(ann, 1)
    expect ann.client.send(Server.offers.mine())?.places == 1
  })
}

test "stopping after one year isn't saved as stopping after the next" with scenarios, test_tabs {
  play(() => {
    admin = signed_in("admin")
    ann = treasurer(admin, "ann", "Ash", :small)
    offer(ann, 2)
    tab = ann.client.open_tab("/")
    tab.click("I'm stopping after the 2026 accounts")
    tab.set_network(:late_request(5s))
    tab.click("Save my offer")
    admin.send(Server.district.open_year(2027))
    wait(1m)
    expect ann.client.send(Server.offers.mine())?.is_stopping == false
    expect tab.screen().contains("The district is now reviewing the 2027 accounts.")
  })
}

test "someone who hasn't been let in can't offer" with scenarios {
  play(() => {
    blank = Offer { places: 0, is_stopping: false, phone: "" }
    call = Server.offers.update(2026, Edit.of(blank, Offer { ..blank, places: 1 }))
    expect joined("mal").send(call) fails e and e.kind is :forbidden
  })
}
