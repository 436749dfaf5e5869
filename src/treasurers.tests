import test_tabs { css }
import server/scenarios
import ./cast { Cast, gather, seen }
import ./main { play }
import ./offers { offer }
import ./people
import ./reports
import ./reviews

with scenarios

test "the register shows each treasurer's reach, record and load" with test_tabs {
  play(() => {
    cast = gather(2025)
    Cast { secretary, ann, bo, cy, di } = cast
    cast.finish(ann, bo)
    cast.open_next_year()
    cast.take_on(ann, cy)
    offer(bo, 0)
    offer(cy, 1, is_stopping: true)
    tab = secretary.open_tab("/treasurers")
    expect tab.texts(css("tbody strong")) == ["Ann", "Bo", "Cy", "Di"]
    expect tab.texts(css("tbody .band")) == ["Medium", "Small", "Small", "Small"]
    expect tab.texts(css("tbody td.finished")) == ["1", "0", "0", "0"]
    expect tab.texts(css("tbody .load"))
      == ["1 of 2 offered", "Not offering", "0 of 1 offered", "0 of 2 offered"]
    expect tab.count(css("tbody small", text: "Then stopping")) == 1
  })
}

test "someone who has handed over can still review, but can't speak for their parish"
    with test_tabs {
  play(() => {
    cast = gather()
    Cast { secretary, ann, bo, cy, .. } = cast
    cast.take_on(cy, ann)
    secretary.open_tab("/treasurers").click("Record handover for Ann")
    expect ann.client.send(Server.reviews.confirm(seen(cy, ann))) fails e and e.kind is :not_found
    expect ann.client.send(Server.reports.one(2026, ann.parish_id)) fails e and e.kind is :not_found
    expect ann.client.send(Server.treasurers.set_serving(ann.id, true)) fails e
      and e.kind is :forbidden
    cast.take_on(ann, bo)
  })
}

test "someone whose account is disabled can't be asked" {
  play(() => {
    cast = gather()
    cast.secretary.send(Server.people.set_disabled(cast.ann.id, true))
    expect cast.ask(cast.ann, cast.bo) fails e and e.message.contains("hasn't offered")
  })
}
