// What takes the place of a control that only another secretary or admin can use.

pub view Refusal(why: Str) { <p class="muted for-another">{why}</p> }

pub view ForAnother(job: Str) {
  <Refusal why="Only another secretary or admin can {job} your own parish."/>
}

// The same in fewer words, for a row of a table or a list.
pub view ForAnotherInRow(job: Str) {
  <small class="muted for-another">"Another secretary or admin has to {job}"</small>
}
