import calls { ExportCall }
import test_tabs { css }
import server/scenarios { TestClient, wait }
import ./account { joined, signed_in }
import ./applications { Player }
import ./cast { Cast, accepting, gather }
import ./district
import ./main { play }
import ./state { add_parish }

test "a secretary adds a parish, but not twice" with scenarios, test_tabs {
  play(() => {
    tab = signed_in("admin").open_tab("/")
    for name in ["St Mary", " st.  mary"] {
      tab.click("Add a parish")
      tab.type("Name", name)
      tab.type("Size band", "large")
      tab.click("Add")
    }

    expect tab.is_visible("There's already a parish with that name.")
    expect tab.texts(css("tbody td:first-child a")) == ["St Mary"]
    expect tab.texts(css("tbody .band")) == ["Large"]
  })
}

test "a parish can be renamed to another spelling of its own name, but not of another's"
    with scenarios {
  play(() => {
    Cast { ann, bo, .. } = gather()
    taken = "There's already a parish with that name."
    expect rename(bo.client, bo.parish_id, "a.s.h") fails e and e.message == taken
    rename(bo.client, bo.parish_id, "B.O.X.")
    expect bo.client.send(Server.parishes.one(bo.parish_id)).details.name == "B.O.X."
    expect rename(ann.client, ann.parish_id, "Box") fails e and e.message == taken
  })
}

test "of two parishes in an older list whose names are alike, each can still be picked" {
  var db = State {}
  add_parish(edit db, "St Mary's", :small, "ann")
  add_parish(edit db, "St Marys", :large, "bo")
  name = each("St Mary's", "St Marys")
  expect named(db, name) == name
}

test "a member can't add a parish" with scenarios {
  play(() => {
    expect joined("ann").send(Server.parishes.add("St Mary", :small)) fails e
      and e.kind is :forbidden
  })
}

// The call that saves a change to a parish, from the form that `reader` would be shown now.
pub fn editing(
  reader: TestClient,
  parish_id: Str,
  change: fn(Details) -> Details,
) -> ExportCall<Details> {
  saved = reader.send(Server.parishes.one(parish_id)).details
  year = reader.send(Server.district.overview()).year
  Server.parishes.update(year, parish_id, Edit.of(saved, change(saved)))
}

// The call that sets the host's band for this year and next.
pub fn resizing(host: Player, band: Band, next_band: Band? = none) -> ExportCall<Details> {
  editing(host.client, host.parish_id, saved => Details { ..saved, band, next_band })
}

pub fn rename(client: TestClient, parish_id: Str, name: Name) {
  _ = client.send(editing(client, parish_id, saved => Details { ..saved, name }))
}

test "a treasurer sets this year's band and next year's, which takes over"
    with scenarios, test_tabs {
  play(() => {
    cast = gather()
    tab = cast.ann.client.open_tab("/")
    tab.click("My parish")
    tab.click("Medium")
    tab.type("Expected band for 2027", "large")
    tab.click("Save")
    expect tab.texts(css("hgroup p")) == ["Medium · Kept by Ann"]
    cast.open_next_year()
    expect cast.ann.client.send(Server.parishes.one(cast.ann.parish_id)).details
      == Details { name: "Ash", band: :large, next_band: none }
    expect cast.bo.client.send(resizing(cast.ann, :small)) fails e and e.kind is :not_found
  })
}

test "a band that was meant for next year isn't saved for the year after"
    with scenarios, test_tabs {
  play(() => {
    cast = gather()
    Cast { bo, .. } = cast
    tab = bo.client.open_tab("/parishes/{bo.parish_id}")
    tab.type("Expected band for 2027", "large")
    if each(true, false) {
      tab.set_network(:late_request(5s))
      tab.click("Save")
    }

    cast.open_next_year()
    wait(1m)
    expect tab.value("Expected band for 2028") == ""
    expect bo.client.send(Server.parishes.one(bo.parish_id)).details.next_band is none
  })
}

test "a parish can't grow past its reviewer, whichever of them acts first" with scenarios {
  play(() => {
    cast = gather()
    Cast { secretary, ann, bo, .. } = cast
    cast.ask(ann, bo)
    _ = bo.client.send(resizing(bo, :large))
    expect ann.client.send(accepting(ann, bo)) fails e
      and e.message.contains("more than one band above")

    _ = secretary.send(resizing(bo, :small))
    ann.client.send(accepting(ann, bo))
    expect bo.client.send(resizing(bo, :large)) fails e
      and e.message == "A reviewer has accepted, so this year's band is settled."
    _ = bo.client.send(resizing(bo, :small, next_band: :large))
  })
}

test "a parish's history has the newest first, and only a secretary sees a request"
    with scenarios, test_tabs {
  play(() => {
    cast = gather(2024)
    Cast { secretary, ann, bo, cy, di } = cast
    cast.finish(bo, ann)
    cast.open_next_year()
    cast.take_on(cy, ann)
    cast.open_next_year()
    cast.ask(di, ann)
    path = "/parishes/{ann.parish_id}"
    own = ann.client.open_tab(path)
    expect own.texts(css(".history a")) == ["2025 accounts", "2024 accounts"]
    expect own.texts(css(".history .badge")) == ["Under way", "Overdue", "Confirmed"]
    expect secretary.open_tab(path).texts(css(".history small")) == ["Di", "Cy", "Bo"]
  })
}

test "a parish closes only when no review is waiting, and then gets no reviewer" with scenarios {
  play(() => {
    cast = gather()
    Cast { secretary, ann, bo, cy, .. } = cast
    cast.ask(cy, bo)
    expect secretary.send(Server.parishes.set_closed(bo.parish_id, true)) fails e
      and e.message.starts_with("Withdraw")
    secretary.send(Server.parishes.set_closed(ann.parish_id, true))
    expect cast.ask(cy, ann) fails e and e.message == "Ash has closed."
  })
}
