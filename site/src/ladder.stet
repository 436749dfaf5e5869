// A reviewer's progress, drawn as steps.
import icons { Icon }
import ../../src/home { Rung }

pub view Ladder(rungs: List<Rung>) {
  <div class="card stack">
    <h2>"Your progress"</h2>
    <ol class="ladder">
      for rung in rungs {
        <li
          class.open={rung.is_open}
          class.climbed={rung.finished > 0}
          style.height="{rung.band.level * 20 + 64}px"
        >
          <strong>{rung.band.label}</strong>
          <small>
            if rung.finished > 0 {
              <Icon name={icons.check}/>
              "{rung.finished} done"
            } else if rung.is_open {
              "Open to you"
            } else {
              <Icon name={icons.lock}/>
              "Not yet"
            }
          </small>
        </li>
      }
    </ol>
    <p class="muted next-step">{next_step(rungs)}</p>
  </div>
}

fn next_step(rungs: [Rung]) -> Text {
  if rungs.last_where(it => it.is_open) is some(top)
      and rungs.first_where(it => not it.is_open) is some(next) {
    return "Finish a review in the {top.band.label} band, and the {next.band.label} band opens to you."
  }

  "Every band is open to you. The district's largest parishes depend on people like you."
}
