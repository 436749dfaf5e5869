import server/scenarios { checkpoint, wait }
import ./account { joined }
import ./applications
import ./assigning
import ./cast { Cast, accepting, gather, seen }
import ./main { play }
import ./people { invited }
import ./reports { reporting }
import ./reviews

with scenarios

// `to` is the name before the @. `lines` leaves out blank ones, and the first, which repeats the
// subject.
pub data Sent { to: Text, subject: Text, lines: List<Text> }

// Returns every mail that a step sends, in the order of whom it's to.
pub fn mail_from(step: fn()) -> List<Sent> {
  wait(30s)
  since = checkpoint()
  step()
  wait(30s)
  sent = since.outgoing_calls("MAIL ").map(call => {
    (subject, lines) = (call.header("subject"), call.body.lines())
    expect lines[0] == subject
    Sent {
      to: call.text.strip_prefix("MAIL ")?.cut('@').0 else panic("it's a mail"),
      subject,
      lines: lines[1..].filter(it => not it.is_blank()).map(it => Text(it)),
    }
  })

  sent.sorted_by(it => copy it.to)
}

// Returns the subjects of the mail that a step sends to one person.
pub fn mail_to(name: Str, step: fn()) -> List<Text> {
  mail_from(step).filter(it => it.to == name).map(it => it.subject)
}

test "each step of a review is mailed to whoever is waiting for it" {
  play(() => {
    cast = gather()
    Cast { ann, bo, .. } = cast
    expect mail_to("Ann", () => cast.ask(ann, bo)) == ["Would you review the 2026 accounts of Box?"]
    expect mail_to("Bo", () => ann.client.send(accepting(ann, bo)))
      == ["Ann will review your 2026 accounts"]
    expect mail_to("Bo", () => { _ = ann.client.send(reporting(bo, "Cash is missing")) })
      == ["Please read Ann's report on your 2026 accounts"]
    expect mail_to("Ann", () => bo.client.send(Server.reviews.confirm(seen(ann, bo))))
      == ["Box has confirmed your review of its 2026 accounts. Thank you!"]
  })
}

test "the secretary hears of a refusal, but the parish only if it had been accepted" {
  play(() => {
    cast = gather()
    Cast { secretary, ann, bo, .. } = cast
    cast.ask(ann, bo)
    expect mail_to("Bo", () => ann.client.send(Server.reviews.decline(seen(ann, bo), "Too far")))
      .is_empty()
    cast.ask(ann, bo)
    expect mail_to("admin", () => ann.client.send(Server.reviews.decline(seen(ann, bo), "Too far")))
      == ["Ann won't be reviewing Box's 2026 accounts"]
    cast.take_on(ann, bo)
    expect mail_to("Bo", () => secretary.send(Server.assigning.withdraw(seen(ann, bo))))
      == ["Ann is no longer reviewing your 2026 accounts"]
  })
}

test "whoever asked doesn't hear that a review was given back, once they're no longer a secretary" {
  play(() => {
    cast = gather()
    sam = cast.add_sam()
    Cast { secretary, ann, bo, .. } = cast
    sam.client.send(Server.assigning.ask(2026, bo.parish_id, ann.id))
    ann.client.send(accepting(ann, bo))
    secretary.send(Server.people.set_role(sam.id, :member))
    sent = mail_from(() => ann.client.send(Server.reviews.decline(seen(ann, bo), "")))
    expect sent.map(it => (it.to, it.subject))
      == [("Bo", "Ann is no longer reviewing your 2026 accounts")]
  })
}

test "someone who has a parish for two years is told which of them an email is about" {
  play(() => {
    cast = gather()
    sam = cast.add_sam()
    Cast { ann, bo, .. } = cast
    cast.take_on(ann, bo)
    cast.take_on(ann, sam)
    last_years = seen(ann, bo)
    cast.open_next_year()
    cast.take_on(ann, bo)
    expect mail_to(
      "Ann",
      () => sam.client.send(Server.assigning.withdraw(last_years, was_warned: true)),
    ) == ["You're no longer needed to review Box's 2026 accounts"]
    expect mail_to("Ann", () => sam.client.send(Server.reviews.confirm(seen(ann, sam))))
      == ["Elm has confirmed your review of its 2026 accounts. Thank you!"]
    expect mail_to("admin", () => ann.client.send(Server.reviews.decline(seen(ann, bo), "")))
      == ["Ann won't be reviewing Box's 2027 accounts"]
  })
}

// The tests in secrets.tests don't look at mail.
test "a parish gets no mail about a request, and isn't told why a review was given back" {
  play(() => {
    cast = gather()
    Cast { secretary, ann, bo, .. } = cast
    expect mail_to("Bo", () => {
      cast.ask(ann, bo)
      secretary.send(Server.assigning.withdraw(seen(ann, bo)))
    }).is_empty()

    cast.take_on(ann, bo)
    expect mail_to("Bo", () => ann.client.send(Server.reviews.decline(seen(ann, bo), "Bo is rude")))
      == ["Ann is no longer reviewing your 2026 accounts"]
  })
}

test "the secretary hears of a newcomer once, however often they apply" {
  play(() => {
    ann = joined("Ann")
    sent = mail_to("admin", () => {
      for name in ["Ash", "Ashby", "Ashton"] {
        ann.send(Server.applications.apply(name, :small, ""))
      }
    })

    expect sent == ["A treasurer is waiting to be let in"]
  })
}

test "a secretary can disable their own parish's reviewer, and the others hear of it once" {
  play(() => {
    cast = gather()
    sam = cast.add_sam()
    Cast { secretary, ann, .. } = cast
    (_, sue_id) = invited("sue", :secretary)
    cast.take_on(ann, sam)
    sent = mail_from(() => {
      for _ in 0..2 { sam.client.send(Server.people.set_disabled(ann.id, true)) }
    })

    news = "Sam has disabled Ann's account"
    expect sent.map(it => (it.to, it.subject)) == [("admin", news), ("sue", news)]
    expect ann.client.send(Server.reviews.mine()) fails e and e.kind is :signed_out
    expect secretary.send(Server.reports.one(2026, sam.parish_id)).summary.reviewer_name == "Ann"

    expect mail_to("Sam", () => secretary.send(Server.people.set_disabled(ann.id, false)))
      .is_empty()
    expect mail_to("Sam", () => secretary.send(Server.people.set_disabled(sue_id, true)))
      == ["Admin has disabled sue's account"]
  })
}
