import test_tabs { css }
import server/scenarios
import ./account { joined, signed_in }
import ./main { play }

test "a secretary adds a parish, but not twice" with scenarios, test_tabs {
  play(() => {
    tab = signed_in("admin").open_tab("/")
    for name in ["St Mary", " st.  mary"] {
      tab.click("Add a parish")
      tab.type("Name", name)
      tab.type("Size band", "large")
      tab.click("Add")
    }

    expect tab.is_visible("There's already a parish with that name.")
    expect tab.texts(css("tbody td")) == ["St Mary", "Large"]
  })
}

test "a member can't add a parish" with scenarios {
  play(() => {
    expect joined("ann").send(Server.parishes.add("St Mary", :small)) fails e
      and e.kind is :forbidden
  })
}
