// The secretary's view of the treasurers, and of those who are waiting to be let in.
import calls
import extra/data_table { DataTable }
import ../../src/account
import ../../src/applications { Applicant }
import ../../src/treasurers { Listed }
import ./band_views { BandTag }
import ./for_another { ForAnotherInRow }
import ./layout { Shell }

view TreasurersScreen() at "/treasurers" in Shell {
  live me = await Server.account.me()
  live waiting = await Server.applications.waiting()
  live everyone = await Server.treasurers.list()

  <title>"Treasurers"</title>
  <header><h1>"Treasurers"</h1></header>
  if not @waiting.is_empty() {
    <div class="card stack attention">
      <h2>"Waiting to be let in"</h2>
      <p class="muted">
        "Check that each is who they say they are. An account stays with its parish for good."
      </p>
      <ul class="list applicants">
        for applicant in @waiting {
          <ApplicantRow applicant={applicant} is_me={applicant.id == @me.id}/>
        }
      </ul>
    </div>
  }
  <Register everyone={@everyone}/>
}

view Register(everyone: List<Listed>) {
  live columns = [
    data_table.column("name", "Treasurer", cell_class: "wrap", also_shows: ["email", "phone"]),
    data_table.column("parish_name", "Parish", cell_class: "wrap"),
    data_table.column("ceiling", "Can review up to", options: band_views.band_filters()),
    data_table.column("finished", "Finished", cell_class: "finished"),
    data_table.column("load", "This year"),
    data_table.actions_column("Actions", width: 170),
  ]
  live table = data_table.table(everyone, row => row.id, @columns, default_sort: "-ceiling,name")

  <DataTable
    table={@table}
    label="Treasurers"
    empty="Send this site's address to your treasurers, and let them in here when they apply."
  >
    view cell(person, field) {
      match field {
        "name" => <div class="two-lines">
          <strong>{person.name}</strong>
          <small>{person.email}</small>
          if not person.phone.is_blank() { <small>{person.phone}</small> }
        </div>
        "parish_name" => <div class="two-lines">
          {person.parish_name}
          if not person.is_serving { <small>"No longer serving"</small> }
        </div>
        "ceiling" => <BandTag band={person.ceiling}/>
        "finished" => "{person.finished}"
        "load" => <LoadCell person={person}/>
        else => if person.may_change {
          <ServingButton person={person}/>
        } else {
          <ForAnotherInRow
            job={if person.is_serving { "record a handover" } else { "undo the handover" }}
          />
        }
      }
    }
  </DataTable>
}

view LoadCell(person: Listed) {
  <div class="two-lines">
    <span class="load">
      if person.places == 0 and person.load == 0 {
        "Not offering"
      } else {
        "{person.load} of {person.places} offered"
      }
    </span>
    if person.is_stopping { <small>"Then stopping"</small> }
  </div>
}

view ServingButton(person: Listed) {
  verb = if person.is_serving { "Record handover" } else { "Undo handover" }

  <button
    class="small"
    aria-label="{verb} for {person.name}"
    on.click={await Server.treasurers.set_serving(person.id, not person.is_serving)}
  >
    {verb}
  </button>
}

view ApplicantRow(applicant: Applicant, is_me: Bool) {
  live decision = calls.deciding_on(applicant)

  <li>
    <div>
      <strong>"{applicant.name}, for {applicant.parish_name}"</strong>
      <small>"{applicant.email} · {parish_note(applicant.serving)}"</small>
    </div>
    <BandTag band={applicant.band}/>
    <button
      class="ghost"
      aria-label="Turn down {applicant.name}"
      on.click={await Server.applications.turn_down(@decision.seen)}
    >
      "Turn down"
    </button>
    if is_me {
      <ForAnotherInRow job="let you in."/>
    } else {
      <button
        aria-label="Let in {applicant.name}"
        on.click={await Server.applications.let_in(@decision.seen)}
      >
        "Let in"
      </button>
    }
  </li>
}

fn parish_note(serving: List<Text>?) -> Text {
  names = serving else return "This adds a new parish."
  if names.is_empty() { return "That parish has no treasurer here yet." }
  "They would serve beside {names.join(" and ")}."
}
