// Where a secretary chooses a parish's reviewer by hand, and sees why the others can't be asked.
import ../../src/assigning { Candidate }
import ../../src/outside
import ../../src/suggestions { Fit }
import ./band_views { BandTag }
import ./for_another { ForAnother }
import ./layout { Field }

// This draws nothing if the parish doesn't need a reviewer.
pub view Candidates(parish_id: Text, year: Int, may_arrange: Bool) {
  live found = Server.assigning.candidates(parish_id)

  choices = @found else return

  if not choices.is_needed { return }

  askable = choices.candidates.filter(it => it.may_ask)
  others = choices.candidates.filter(it => not it.may_ask)

  <div class="card stack attention">
    <h2>"Choose a reviewer for {year}"</h2>
    if not may_arrange {
      <ForAnother job="ask a reviewer or name an outside examiner for"/>
    }
    if askable.is_empty() {
      <p>
        "Nobody who has offered is both eligible and free. That may change as reviews are confirmed."
      </p>
    }
    <ul class="list askable">
      for candidate in askable {
        <CandidateRow candidate={candidate}>
          if may_arrange {
            <button
              aria-label="Ask {candidate.name}"
              on.click={await Server.assigning.ask(year, parish_id, candidate.id)}
            >
              "Ask"
            </button>
          }
        </CandidateRow>
      }
    </ul>
    if not others.is_empty() {
      <details open={askable.is_empty()}>
        <summary>"{others.size.with_noun("volunteer", "volunteers")} can't be asked"</summary>
        <ul class="list ruled-out">
          for candidate in others { <CandidateRow candidate={candidate}/> }
        </ul>
      </details>
    }
    if may_arrange {
      <form class="row bottom" on.submit={await Server.outside.arrange(year, parish_id, form)}>
        <Field label="Or name an outside examiner" name="examiner" required autocomplete="off"/>
        <button>"Record"</button>
      </form>
    }
  </div>
}

view CandidateRow(candidate: Candidate, children: view()) {
  <li>
    <div>
      <strong>{candidate.name}</strong>
      <span class="muted">" · {candidate.home_name}"</span>
      <small
        class.success={candidate.fit is :steps_up}
        class.warning={candidate.fit is :crossed | :declined(_)}
      >
        {describe(candidate.fit, candidate.load)}
      </small>
    </div>
    <span class="muted wide-only">"Up to " <BandTag band={candidate.ceiling}/></span>
    children()
  </li>
}

fn describe(fit: Fit, load: Int) -> Text {
  match fit {
    :steps_up => "This would open the next band to them."
    :eligible if load == 0 => "They have no review yet this year."
    :eligible => "They already have {load.with_noun("review", "reviews")} this year."
    :crossed =>
      "This parish's treasurer has been asked to review theirs. Only one of them can accept."
    :declined(reason) if reason.is_blank() => "They declined."
    :declined(reason) => "They declined: “{reason}”"
    :full => "They have as many reviews as they offered to do."
    :barred(obstacle) => "{obstacle.to_secretary}"
  }
}
