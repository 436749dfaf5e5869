import test_tabs { css }
import server/scenarios { becomes_true, wait }
import ./cast { gather }
import ./main { play }
import ./reviews

with scenarios, test_tabs

test "a reviewer accepts, the parish confirms, and the next band opens" {
  play(() => {
    cast = gather()
    cast.ask(cast.ann, cast.bo)
    (ann, bo) = (cast.ann.client.open_tab("/"), cast.bo.client.open_tab("/"))
    expect bo.is_visible("The secretary is finding someone for your 2026 accounts.")
    ann.click("Accept Box")
    expect ann.texts(css(".taken a")) == ["Box"]
    expect ann.texts(css(".ladder small")) == ["Open to you", "Not yet", "Not yet", "Not yet"]

    expect becomes_true(15s, () => bo.texts(css(".own-parish li a")) == ["Ann"])
    bo.click("Confirm it's done")
    bo.click("Yes, it's done")
    expect becomes_true(15s, () => ann.texts(css(".taken .badge")) == ["Confirmed"])
    expect ann.texts(css(".ladder small")) == ["1 done", "Open to you", "Not yet", "Not yet"]
    expect ann.is_visible("Finish a review in the Medium band, and the Large band opens to you.")
  })
}

test "when both press Accept at once, the slower one is told why they can't" {
  play(() => {
    cast = gather()
    cast.ask(cast.ann, cast.bo)
    cast.ask(cast.bo, cast.ann)
    (ann, bo) = (cast.ann.client.open_tab("/"), cast.bo.client.open_tab("/"))
    bo.set_network(:late_request(2s))
    bo.click("Accept Ash")
    ann.click("Accept Box")
    expect becomes_true(15s, () => bo.is_visible("Clear this request"))
    expect bo.texts(css(".request .alert"))
      == ["That parish's treasurer is reviewing yours this year, so you can't review theirs."]
    expect bo.count(css(".taken li")) == 0
    bo.set_network(:ok)
    bo.click("Clear this request")
    expect becomes_true(15s, () => bo.count(css(".request")) == 0)
  })
}

test "an acceptance goes through once, whatever the network does" {
  play(() => {
    cast = gather()
    cast.ask(cast.ann, cast.bo)
    tab = cast.ann.client.open_tab("/")
    tab.set_network(each(:lost_request(1), :lost_reply(1), :repeat(5s)))
    tab.click("Accept Box")
    wait(45s)
    expect tab.texts(css(".taken .badge")) == ["Under way"]
    expect not tab.has_text(css("body"), "already accepted")
  })
}

test "a reviewer declines one request, and gives back a review that they'd accepted" {
  play(() => {
    cast = gather()
    cast.ask(cast.cy, cast.ann)
    cast.take_on(cast.cy, cast.bo)
    tab = cast.cy.client.open_tab("/")
    tab.click("Decline Ash")
    tab.click("Tell the secretary")
    tab.click("Box")
    tab.click("Give back Box")
    tab.click("Tell the secretary")
    expect tab.address() == "/"
      and tab.is_visible("The reviews that you accept will be listed here.")
    expect cast.cy.client.send(Server.reviews.mine()).is_empty()
  })
}

test "a parish is still shown last year's review while it needs confirming" {
  play(() => {
    cast = gather(2024)
    cast.finish(cast.bo, cast.ann)
    cast.open_next_year()
    cast.take_on(cast.cy, cast.ann)
    cast.open_next_year()
    tab = cast.ann.client.open_tab("/")
    expect tab.texts(css(".own-parish li a")) == ["Cy"]
    expect tab.texts(css(".own-parish .badge")) == ["Under way", "Overdue"]
    expect tab.is_visible("The secretary is finding someone for your 2026 accounts.")
  })
}
