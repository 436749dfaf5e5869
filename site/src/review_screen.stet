// One review, for its reviewer, the reviewed parish and the secretary.
import avatar { Avatar }
import calls
import locale
import router
import widgets/dialog
import widgets/toasts
import ../../src/assigning
import ../../src/reminders
import ../../src/reports { ContactCard, FullReview }
import ../../src/summaries { Summary }
import ./band_views { BandTag }
import ./for_another { ForAnother, Refusal }
import ./layout { Shell }
import ./report_views { ReportEditor, ReportSheet }
import ./review_views { ConfirmButton, DeclineButton, StageBadge, day_of }

view ReviewScreen(year: Int, parish_id: Text) at "/reviews/{year}/{parish_id}" in Shell {
  live full = await Server.reports.one(year, parish_id)
  live review = @full.summary

  <title>"{@review.parish_name}, {year} accounts"</title>
  <header>
    <hgroup>
      <h1>{@review.parish_name}</h1>
      <p>"{year} accounts · " <BandTag band={@review.assignment.band}/></p>
    </hgroup>
    if @full.may_confirm { <ConfirmButton review={@review}/> }
    match @full.dropping {
      some(:give_back) => <DeclineButton
        review={@review}
        label="Give back"
        on.declined={router.push("/")}
      />
      some(:withdraw(is_past_year)) => <WithdrawButton
        review={@review}
        is_past_year={is_past_year}
      />
      some(:own_parish) => <ForAnother job="withdraw a reviewer from"/>
      some(:own_past_review(why)) => <Refusal why={why}/>
      none => {}
    }
  </header>
  <div class="main-and-side">
    <div>
      if @full.may_report {
        <ReportEditor assignment={@review.assignment} report={@full.report}/>
      } else if @full.report.finding is some(finding) {
        <ReportSheet report={@full.report} finding={finding}/>
      } else {
        <p class="empty">"No report has been handed in here."</p>
      }
    </div>
    <div class="stack">
      <Progress full={@full}/>
      if not @full.contacts.is_empty() {
        <div class="card stack">
          <h2>"Get in touch"</h2>
          <ul class="list contacts">
            for contact in @full.contacts { <ContactRow contact={contact}/> }
          </ul>
        </div>
      }
    </div>
  </div>
}

view WithdrawButton(review: Summary, is_past_year: Bool) {
  live decision = calls.deciding_on(review.assignment)

  fn withdraw() {
    parish_id = copy review.assignment.parish_id
    question = "Take {review.parish_name} away from {review.reviewer_name}?"

    // This is settled now, since a year may be opened while the dialog is up.
    is_warned = is_past_year
    warning = if is_warned {
      "A later year is open. If you withdraw this review, it will count for no rule, such as three years running, and nobody else can be given the {review.assignment.year} accounts."
    } else {
      ""
    }

    if await dialog.confirm(
      question,
      detail: warning,
      accept: "Withdraw it",
      is_destructive: true,
    ) {
      await Server.assigning.withdraw(@decision.seen, was_warned: is_warned)
      router.replace("/parishes/{parish_id}")
    }
  }

  <button on.click={await withdraw()}>"Withdraw"</button>
}

view Progress(full: FullReview) {
  <div class="card stack">
    <h2>"Where it stands"</h2>
    <StageBadge review={full.summary}/>
    <p>{latest_news(full.summary)}</p>
    if full.due is some(due) and full.summary.assignment.stage is not :confirmed {
      <p class="muted">"It's due by {locale.date(due, :long)}."</p>
    }
    if full.last_reminder is some(last) {
      <p class="muted last-reminder">
        "{last.sender_name} sent the last reminder on {day_of(last.sent_at)}."
      </p>
    }
    if full.may_remind { <div><RemindButton review={full.summary}/></div> }
  </div>
}

view RemindButton(review: Summary) {
  live decision = calls.deciding_on(review.assignment)

  fn remind() {
    reader = if review.assignment.stage is :reported {
      review.parish_name
    } else {
      review.reviewer_name
    }

    news = "A reminder is on its way to {reader}."
    await Server.reminders.send(@decision.seen)
    toasts.show(news, kind: :success)
  }

  <button on.click={await remind()}>"Send a reminder"</button>
}

fn latest_news(review: Summary) -> Text {
  (name, day) = (review.reviewer_name, day_of(review.assignment.since))
  match review.assignment.stage {
    :asked => "{name} was asked on {day}, and hasn't answered."
    :accepted => "{name} accepted on {day}. The parish confirms when the review is done."
    :reported => "{name} handed in their report on {day}. It's now for the parish to confirm."
    :confirmed => "On {day}, the parish confirmed that {name} had finished."
  }
}

view ContactRow(contact: ContactCard) {
  <li>
    <Avatar name={contact.name}/>
    <div>
      "{contact.name}, {if contact.is_reviewer { "reviewer" } else { "treasurer" }}"
      <small><a href="mailto:{contact.email}">{contact.email}</a></small>
      if not contact.phone.is_blank() { <small>{contact.phone}</small> }
    </div>
  </li>
}
