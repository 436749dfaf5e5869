// The table of parishes, in which a secretary asks the suggested reviewers.
import icons { Icon }
import extra/data_table { DataTable, FilterOption }
import ../../src/assigning
import ../../src/board { Row, Status }
import ../../src/state { Stage }
import ./band_views { BandTag }
import ./for_another { ForAnotherInRow }
import ./review_views { Badges, stage_label }

table status_label(status: Status) -> Str {
  :needs_reviewer => "Needs a reviewer"
  :asked          => stage_label(:asked)
  :accepted       => stage_label(:accepted)
  :reported       => stage_label(:reported)
  :confirmed      => stage_label(:confirmed)
  :outside        => "Outside examiner"
  :closed         => "Closed"
}

pub view BoardTable(rows: List<Row>, year: Int) {
  live columns = [
    data_table.column("name", "Parish", cell_class: "wrap", also_shows: ["treasurers"]),
    data_table.column("band", "Band", options: band_views.band_filters()),
    data_table.column("status", "Status", options: Status.all.map(it => FilterOption {
      value: it.name,
      label: status_label(it),
    })),
    data_table.column("reviewer", "Reviewer", cell_class: "wrap"),
    data_table.actions_column("Actions", width: if rows.any(it => it.is_own) { 170 } else { 110 }),
  ]
  live table = data_table.table(rows, row => row.id, @columns, default_sort: "-band,name")

  <DataTable table={@table} label="Parishes">
    view cell(row, field) {
      match field {
        "name" => <div class="two-lines">
          <a href="/parishes/{row.id}">{row.name}</a>
          <small>
            if row.treasurers.is_empty() { "No treasurer here yet" } else { {row.treasurers} }
          </small>
        </div>
        "band" => <BandTag band={row.band}/>
        "status" => <StatusBadge row={row}/>
        "reviewer" => <ReviewerCell row={row}/>
        else => <NextStep row={row} year={year}/>
      }
    }
  </DataTable>
}

table stage_of(status: Status) -> Stage? {
  :asked                                 => :asked
  :accepted                              => :accepted
  :reported                              => :reported
  :confirmed                             => :confirmed
  :needs_reviewer or :outside or :closed => none
}

view StatusBadge(row: Row) {
  if stage_of(row.status) is some(stage) {
    <Badges stage={stage} is_overdue={row.is_overdue}/>
  } else {
    <span class="row badges">
      <span class="badge" class.warning={row.status is :needs_reviewer}>
        {status_label(row.status)}
      </span>
    </span>
  }
}

view ReviewerCell(row: Row) {
  if row.suggested_id is not none {
    <div class="two-lines">
      <em>{row.reviewer}</em>
      <small>
        if row.is_step_up {
          <Icon name={icons.trending_up}/>"Suggested, as a step up"
        } else {
          "Suggested"
        }
      </small>
    </div>
  } else if row.status is :needs_reviewer {
    <span class="muted">"Nobody eligible is free"</span>
  } else {
    {row.reviewer}
  }
}

view NextStep(row: Row, year: Int) {
  if row.suggested_id is not none and row.is_own {
    <ForAnotherInRow job="ask"/>
  } else if row.suggested_id is some(reviewer_id) {
    <button
      class="small"
      aria-label="Ask {row.reviewer} to review {row.name}"
      on.click={await Server.assigning.ask(year, row.id, reviewer_id)}
    >
      "Ask"
    </button>
  } else if row.status is :needs_reviewer {
    <a href="/parishes/{row.id}" aria-label="See why for {row.name}">"See why"</a>
  } else if row.status is not :outside | :closed {
    <a href="/reviews/{year}/{row.id}" aria-label="Open the review of {row.name}">"Open"</a>
  }
}
