// Ways that someone might try to get round an independent review.
import calls { Edit }
import tasks
import test_tabs
import server/scenarios
import ./account { signed_in }
import ./applications { treasurer }
import ./assigning
import ./cast { Cast, accepting, gather_with_sam, seen }
import ./home
import ./main { play }
import ./offers { offer }
import ./parishes
import ./reports { ReportForm, reporting }
import ./reviews

with scenarios

// ## Erasing a report

const report_stays = "That review's report has been handed in, so it stays on record."

test "an earlier year's reported review stays, and counts toward three years running" {
  play(() => {
    (cast, _) = gather_with_sam(2024)
    Cast { secretary, ann, bo, .. } = cast
    cast.finish(ann, bo)
    cast.open_next_year()
    cast.take_on(ann, bo)
    _ = ann.client.send(reporting(bo, "Cash is missing", year: 2025))
    cast.open_next_year()

    reported = seen(ann, bo)
    expect ann.client.send(Server.reviews.decline(reported, "")) fails e
      and e.message == report_stays
    expect secretary.send(Server.assigning.withdraw(reported)) fails e and e.message == report_stays
    expect cast.ask(ann, bo) fails e
      and e.message == "Ann can't review Box. It would be their third year running."
    expect bo.client.send(Server.reports.one(2025, bo.parish_id)).report.notes == "Cash is missing"
    bo.client.send(Server.reviews.confirm(reported))
  })
}

test "a reported review bars a swap, opens no band, and outlasts its parish's closing" {
  play(() => {
    (cast, _) = gather_with_sam()
    Cast { secretary, ann, bo, di, .. } = cast
    cast.take_on(ann, bo)
    first = ann.client.send(reporting(bo, "Cash is missing"))
    expect secretary.send(Server.assigning.withdraw(seen(ann, bo))) fails e
      and e.message == report_stays
    expect cast.ask(bo, ann) fails e and e.message.contains("is reviewing theirs")

    corrected = Edit.of(first, ReportForm { ..first, notes: "Receipts are missing" })
    _ = ann.client.send(Server.reports.hand_in(2026, bo.parish_id, corrected))
    ladder = ann.client.send(Server.home.mine())?.ladder else []
    expect ladder.filter(it => it.is_open).map(it => it.band) == [:small]

    secretary.send(Server.parishes.set_closed(bo.parish_id, true))
    expect bo.client.send(Server.reports.one(2026, bo.parish_id)).report.notes
      == "Receipts are missing"

    cast.take_on(di, ann)
    di.client.send(Server.reviews.decline(seen(di, ann), ""))
    expect di.client.send(Server.reviews.mine()).is_empty()
  })
}

test "of a hand-in and a withdrawal that are sent at once, exactly one succeeds" {
  set_time_limit(2m)
  play(() => {
    // A smaller cast than usual lets the simulation try more orders.
    secretary = signed_in("admin")
    (ann, bo) =
      (treasurer(secretary, "Ann", "Ash", :small), treasurer(secretary, "Bo", "Box", :small))
    offer(ann, 1)
    secretary.send(Server.assigning.ask(2026, bo.parish_id, ann.id))
    ann.client.send(accepting(ann, bo))
    racers = [
      ann.client.new_call(reporting(bo, "Cash is missing")),
      secretary.new_call(Server.assigning.withdraw(seen(ann, bo))),
    ]
    went_through = simulate(only: [], () => tasks.map(racers, it => it.send().status() == 200))
    expect went_through[0] != went_through[1]
    kept = ann.client.send(Server.reviews.mine()).first()?.assignment.stage
    expect kept == if went_through[0] { some(:reported) } else { none }
  })
}

test "a reviewer is warned before handing in, and then neither button is offered" with test_tabs {
  play(() => {
    (cast, _) = gather_with_sam()
    cast.take_on(cast.ann, cast.bo)
    path = "/reviews/2026/{cast.bo.parish_id}"
    warning = "Once you hand this in, the review can't be given back or withdrawn. You can correct your report until the parish confirms."
    ann = cast.ann.client.open_tab(path)
    expect ann.is_visible(warning) and ann.is_visible("Give back Box")
    expect cast.secretary.open_tab(path).is_visible("Withdraw")

    ann.type("What did you find?", "in_order")
    ann.click("Hand in my report")
    expect ann.is_visible("Correct my report")
    expect not ann.is_visible(warning) and not ann.is_visible("Give back Box")
    expect not ann.is_visible("Withdraw")
    expect not cast.secretary.open_tab(path).is_visible("Withdraw")
  })
}
