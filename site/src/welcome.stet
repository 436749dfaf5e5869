// What a visitor sees: what the scheme is, beside the form for signing in.
import icons { Icon }
import ../../share/bands { Band }
import ./sign_in { SignInForm }

pub view Welcome() {
  <main class="welcome">
    <div class="stack pitch">
      <Icon name={icons.book_open_check} class="emblem"/>
      <h1>"Who Checks Our Books"</h1>
      <p class="lead">
        "Every parish needs an outsider to look over its accounts. Here the district's treasurers do that for one another."
      </p>
      <ol class="steps" aria-label="Size bands">
        for band in Band.all {
          <li style.height="{band.level * 2 + 1}rem">{band.label}</li>
        }
      </ol>
      <p class="muted">
        "You start with a small parish, and each review that you finish opens the next size up. You never check the person who checks you, or the same parish three years running."
      </p>
    </div>
    <SignInForm/>
  </main>
}
