import tasks
import server/scenarios { kill, start }
import ./account { joined, signed_in }
import ./assigning
import ./cast { Cast, accepting, gather, gather_for_race, gather_for_race_at_box, seen }
import ./main { play }
import ./offers { offer }
import ./parishes

with scenarios

test "a band opens when the parish confirms, and not before" {
  play(() => {
    cast = gather()
    Cast { ann, bo, cy, di, .. } = cast
    too_large = "Ann can't review Cedar. They haven't reached this band."
    cast.take_on(ann, bo)
    expect cast.ask(ann, cy) fails e and e.message == too_large

    bo.client.send(Server.reviews.confirm(seen(ann, bo)))
    expect cast.ask(ann, di) fails e and e.message.contains("haven't reached this band")
    cast.take_on(ann, cy)
  })
}

test "of two treasurers who accept each other's parishes at once, exactly one succeeds" {
  set_time_limit(2m)
  play(() => {
    (secretary, ann, bo) = gather_for_race_at_box()
    offer(bo, 1)
    secretary.send(Server.assigning.ask(2026, ann.parish_id, bo.id))
    racers = [(copy ann.client, accepting(ann, bo)), (copy bo.client, accepting(bo, ann))]
    simulate(only: [], () => {
      replies = tasks.map_index(2, i => racers[i].0.post_call(racers[i].1))
      expect replies.count(reply => reply.status() == 200) == 1
      expect replies.count(reply => reply.contains("is reviewing yours this year")) == 1
    })
  })
}

test "a blocked request can be accepted after all, if the other treasurer steps back" {
  play(() => {
    cast = gather()
    Cast { ann, bo, .. } = cast
    cast.ask(bo, ann)
    cast.take_on(ann, bo)
    expect bo.client.send(Server.reviews.mine())[0].blocker == :swap
    ann.client.send(Server.reviews.decline(seen(ann, bo), "I'm away"))
    bo.client.send(accepting(bo, ann))
    expect cast.ask(ann, bo) fails e and e.message.contains("is reviewing theirs")
  })
}

test "a third year running is refused, and a year's break clears that" {
  play(() => {
    cast = gather(2024)
    Cast { ann, bo, .. } = cast
    cast.finish(ann, bo)
    cast.open_next_year()
    cast.take_on(ann, bo)  // It counts, though it's never confirmed.
    cast.open_next_year()
    expect cast.ask(ann, bo) fails e
      and e.message == "Ann can't review Box. It would be their third year running."
    cast.open_next_year()
    cast.take_on(ann, bo)
  })
}

test "only the one who was asked accepts, and only the reviewed parish confirms" {
  play(() => {
    cast = gather()
    Cast { secretary, ann, bo, cy, .. } = cast
    outsiders = [copy secretary, copy cy.client, joined("mal")]
    expect ann.client.send(Server.assigning.ask(2026, bo.parish_id, ann.id)) fails e
      and e.kind is :forbidden

    cast.ask(ann, bo)
    for client in outsiders {
      expect client.send(accepting(ann, bo)) fails e and e.kind is :not_found
    }

    expect bo.client.send(Server.reviews.confirm(seen(ann, bo))) fails e and e.kind is :not_found

    ann.client.send(accepting(ann, bo))
    confirming = Server.reviews.confirm(seen(ann, bo))
    for client in outsiders {
      expect client.send(confirming) fails e and e.kind is :not_found
    }

    expect ann.client.send(confirming) fails e and e.kind is :not_found
    bo.client.send(confirming)
  })
}

test "a confirmed review can't be withdrawn, given back or confirmed again" {
  play(() => {
    cast = gather()
    Cast { secretary, ann, bo, .. } = cast
    cast.finish(ann, bo)
    stays = "That review has been confirmed, so it stays on record."
    expect secretary.send(Server.assigning.withdraw(seen(ann, bo))) fails e and e.message == stays
    expect ann.client.send(Server.reviews.decline(seen(ann, bo), "")) fails e and e.message == stays
    expect bo.client.send(Server.reviews.confirm(seen(ann, bo))) fails e
      and e.message.contains("already been confirmed")
  })
}

test "a screen that's out of date can't ask twice, or confirm the wrong reviewer" {
  play(() => {
    cast = gather()
    Cast { secretary, ann, bo, cy, .. } = cast
    cast.take_on(ann, bo)
    expect cast.ask(cy, bo) fails e and e.message == "Ann has already been asked to review Box."

    anns = seen(ann, bo)
    secretary.send(Server.assigning.withdraw(anns))
    cast.take_on(cy, bo)
    expect bo.client.send(Server.reviews.confirm(anns)) fails e and e.code == "changed_elsewhere"
    expect secretary.send(Server.assigning.withdraw(anns)) fails e and e.code == "changed_elsewhere"
  })
}

test "a new year ends the unanswered requests, but an accepted review can still be confirmed" {
  play(() => {
    cast = gather()
    Cast { secretary, ann, bo, cy, .. } = cast
    cast.take_on(ann, bo)
    cast.ask(cy, ann)
    late = accepting(cy, ann)
    cast.open_next_year()
    expect cy.client.send(late) fails e
      and e.message == "That request has been withdrawn, or has lapsed."
    expect secretary.send(Server.assigning.ask(2026, ann.parish_id, cy.id)) fails e
      and e.message == "The district is now reviewing the 2027 accounts."
    expect ann.client.send(Server.reviews.mine())[0].is_overdue
    bo.client.send(Server.reviews.confirm(seen(ann, bo)))
    cast.take_on(ann, cy)
  })
}

test "nobody is asked for more than they offered" {
  play(() => {
    cast = gather()
    Cast { ann, bo, cy, di, .. } = cast
    cast.finish(di, ann)
    cast.ask(di, bo)
    expect cast.ask(di, cy) fails e
      and e.message == "Di hasn't offered to do any more reviews this year."
  })
}

test "of two requests for someone's last place that are sent at once, exactly one succeeds" {
  set_time_limit(2m)
  play(() => {
    (secretary, ann) = gather_for_race()
    parish_ids = ["Box", "Elm"].map(name => secretary.send(Server.parishes.add(name, :small)))
    simulate(only: [], () => {
      replies =
        tasks.map(parish_ids, id => secretary.post_call(Server.assigning.ask(2026, id, ann.id)))
      expect replies.count(reply => reply.status() == 200) == 1
      expect replies.count(reply => reply.contains("hasn't offered to do any more")) == 1
    })

    expect ann.client.send(Server.reviews.mine()).size == 1
  })
}

test "a blocked request doesn't come back to life once its place has gone to another" {
  play(() => {
    cast = gather()
    Cast { secretary, ann, bo, .. } = cast
    places = each(1, 2)
    offer(bo, places)
    elm = secretary.send(Server.parishes.add("Elm", :small))
    cast.ask(bo, ann)
    cast.take_on(ann, bo)
    secretary.send(Server.assigning.ask(2026, elm, bo.id))
    ann.client.send(Server.reviews.decline(seen(ann, bo), ""))

    open = bo.client.send(Server.reviews.mine()).filter(it => it.blocker is none)
    expected: List<Text> = if places == 1 { ["Elm"] } else { ["Elm", "Ash"] }
    expect open.map(it => it.parish_name) == expected
  })
}

test "an acceptance is saved once, even if the server crashes or its disk fails" {
  set_time_limit(2m)
  play(() => {
    cast = gather()
    Cast { ann, bo, .. } = cast
    cast.ask(ann, bo)
    (same_call, call) = (ann.client.with_header("idempotency-key", "k1"), accepting(ann, bo))
    _ = simulate(() => same_call.post_call(call))
    same_call.send(call)
    kill()
    start([])
    expect seen(ann, bo).value.stage is :accepted
    expect cast.ask(bo, ann) fails e and e.message.contains("is reviewing theirs")
  })
}
