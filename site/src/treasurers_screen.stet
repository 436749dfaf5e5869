// The secretary's view of the treasurers, and of those who are waiting to be let in.
import calls
import ../../src/applications { Applicant }
import ./band_views { BandTag }
import ./layout { Shell }

view TreasurersScreen() at "/treasurers" in Shell {
  live waiting = await Server.applications.waiting()

  <title>"Treasurers"</title>
  <header><h1>"Treasurers"</h1></header>
  if not @waiting.is_empty() {
    <div class="card stack attention">
      <h2>"Waiting to be let in"</h2>
      <p class="muted">
        "Check that each is who they say they are. An account stays with its parish for good."
      </p>
      <ul class="list applicants">
        for applicant in @waiting { <ApplicantRow applicant={applicant}/> }
      </ul>
    </div>
  }
}

view ApplicantRow(applicant: Applicant) {
  live decision = calls.deciding_on(applicant)

  <li>
    <div>
      <strong>"{applicant.name}, for {applicant.parish_name}"</strong>
      <small>"{applicant.email} · {parish_note(applicant.serving)}"</small>
    </div>
    <BandTag band={applicant.band}/>
    <button
      class="ghost"
      aria-label="Turn down {applicant.name}"
      on.click={await Server.applications.turn_down(@decision.seen)}
    >
      "Turn down"
    </button>
    <button
      aria-label="Let in {applicant.name}"
      on.click={await Server.applications.let_in(@decision.seen)}
    >
      "Let in"
    </button>
  </li>
}

fn parish_note(serving: List<Text>?) -> Text {
  names = serving else return "This adds a new parish."
  if names.is_empty() { return "That parish has no treasurer here yet." }
  "They would serve beside {names.join(" and ")}."
}
