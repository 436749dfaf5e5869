import calls { Seen }
import server/access_test { Customer }
import server/scenarios
import ./account { joined, signed_in }
import ./applications { Player }
import ./assigning
import ./cast { accepting, seen }
import ./earlier { on_record, recording }
import ./main { play }
import ./offers { offer }
import ./people { invited }
import ./reminders { reminding }
import ./reports { reporting }
import ./reviews
import ./parishes { resizing }
import ./outside

with scenarios

// This fails if a user can see or change what's another's, or use what's only for secretaries. It
// finds each export by itself.
test "each route keeps users apart" {
  set_time_limit(5m)
  access_test.run(play, set_up_users, [
    :shared("/_calls/account/join"),
    :shared("/_calls/reset/*"),
    :shared("/_calls/district/overview"),
    :shared_reply("/_calls/applications/joining"),  // It lists the parishes' names.
  ])
}

// These list what a lower role may use after `except`, so that a route that's added later is
// refused too.
const only_for_secretaries = """
  /_calls/people/* /_calls/parishes/* /_calls/district/* /_calls/applications/* /_calls/assigning/*
  /_calls/board/* /_calls/outside/* /_calls/outlook/* /_calls/treasurers/* /_calls/earlier/*
  /_calls/reminders/*
  except /_calls/district/overview /_calls/applications/joining /_calls/applications/apply
  /_calls/parishes/one /_calls/parishes/update /_calls/earlier/confirm /_calls/earlier/dispute
  """

const only_for_admins = """
  /_calls/people/* except /_calls/people/list /_calls/people/invite /_calls/people/withdraw
  /_calls/people/set_disabled
  """

// This is called twice on one server, and each time makes a group of people who deal only with one
// another.
fn set_up_users(name: Str) -> Customer {
  (admin, signed_out) = (signed_in("admin"), joined("old-{name}"))
  expect signed_out.post("/_calls/sign_out", "").status() == 204
  ((clerk, _), (leaver, leaver_id)) =
    (invited("clerk-{name}", :secretary), invited("left-{name}", :secretary))
  Customer {
    people: parishes_in_a_ring(name).map(it => it.client) + [joined("new-{name}")],
    staff: [copy admin, copy clerk],  // They may see every user's data.
    staff_only: [only_for_secretaries],
    refused: [(signed_out, "/_calls/account/me"), (clerk, only_for_admins)],
    leavers: [(leaver, admin.new_call(Server.people.set_disabled(leaver_id, true)))],
  }
}

// Three treasurers review one another in a ring, and each review is at a different stage.
fn parishes_in_a_ring(name: Str) -> List<Player> {
  admin = signed_in("admin")
  ring = ["a", "b", "c"].map(
    letter => applications.treasurer(admin, "{letter}-{name}", "St {letter}-{name}", :small)
  )
  for i, reviewer in ring {
    offer(reviewer, 2)
    _ = reviewer.client.send(resizing(reviewer, :small, next_band: :medium))
    admin.send(Server.assigning.ask(2026, ring[(i + 1) % 3].parish_id, reviewer.id))
  }

  spare =
    ["x", "y", "z"].map(letter => admin.send(Server.parishes.add("St {letter}-{name}", :small)))
  admin.send(Server.assigning.ask_all(2026, [0, 1].map(i => assigning.Pairing {
    parish_id: spare[i],
    reviewer_id: ring[i].id,
  })))

  admin.send(Server.outside.arrange(2026, spare[2], "Examiner {name}"))

  for i in 0..2 {
    ring[i].client.send(accepting(ring[i], ring[i + 1]))
    _ = ring[i].client.send(reporting(ring[i + 1], "Notes by {name}"))
    _ = ring[i].client.send(Server.reports.one(2026, ring[i + 1].parish_id))
  }

  ring[2].client.send(Server.reviews.confirm(seen(ring[1], ring[2])))
  for year in 2021..=2024 { admin.send(recording(ring[0], ring[1], year)) }
  recorded = on_record(admin, ring[1].parish_id).map(it => Seen.of(it))
  ring[1].client.send(Server.earlier.confirm(recorded[0]))
  ring[1].client.send(Server.earlier.dispute(recorded[1]))
  admin.send(Server.earlier.remove(recorded[2]))
  admin.send(reminding(ring[0], ring[1]))
  ring
}
