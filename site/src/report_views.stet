// A review's report, as its reviewer writes it and as the others read it.
import editing { Draft }
import icons { Icon }
import widgets/toasts
import ../../share/checklist { Check, Finding }
import ../../src/reports { ReportForm }
import ../../src/summaries { Assignment }

pub view ReportEditor(assignment: Assignment, report: ReportForm) {
  var draft = Draft.of(report)

  <form
    class="card"
    edits={edit @draft}
    key={assignment.parish_id}
    on.submit={
      await Server.reports.hand_in(assignment.year, assignment.parish_id, form)
      toasts.show("Your report is with the parish.", kind: :success)
    }
  >
    <h2>"Your report"</h2>
    <fieldset class="choices">
      <legend>"What did you check?"</legend>
      for item in Check.all {
        <label class="choice">
          <input
            type="checkbox"
            aria-label={item.label}
            value={item.name}
            checked={edit @draft.checked}
          />
          <span>{item.label}<small>{item.hint}</small></span>
        </label>
      }
    </fieldset>
    <label>
      "What did you find?"
      <select value={edit @draft.finding}>
        <option value="">"Choose one"</option>
        for finding in Finding.all { <option value={finding.name}>{finding.label}</option> }
      </select>
    </label>
    <label>"Notes for the parish" <textarea rows="4" value={edit @draft.notes}></textarea></label>
    <p class="muted">"The parish's treasurer and the district secretary can read this."</p>
    if assignment.stage is :confirmed {
      <p class="alert warning">
        "The parish has already confirmed this review, so your report can't be corrected once you hand it in."
      </p>
    } else if report.finding is none {
      <p class="alert">
        "Once you hand this in, the review can't be given back or withdrawn. You can correct your report until the parish confirms."
      </p>
    }
    <footer>
      <button class="primary">
        if report.finding is none { "Hand in my report" } else { "Correct my report" }
      </button>
    </footer>
  </form>
}

pub view ReportSheet(report: ReportForm, finding: Finding) {
  <div class="card stack">
    <h2>"The reviewer's report"</h2>
    <p class="alert" class.success={finding is not :concerns} class.warning={finding is :concerns}>
      {finding.label}
    </p>
    if not report.notes.is_blank() { <p class="notes">{report.notes}</p> }
    <ul class="list checks">
      for item in Check.all {
        is_checked = report.checked.has(item)
        <li class.muted={not is_checked}>
          <Icon name={if is_checked { icons.circle_check } else { icons.circle_dashed }}/>
          <div>{item.label}</div>
          <span>
            if is_checked { "Checked" } else { "Not checked" }
          </span>
        </li>
      }
    </ul>
  </div>
}
