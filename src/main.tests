// Scenes run the real main on a simulated network, disk and clock.
import test_tabs { BrowserTab, css, open_tab }
import server/scenarios
import ./account { join_by_form, joined, sign_in_by_form }  // `joined` is for stet eval.

// Starts the server and runs a scene. Put any settings that the server needs here, as in "LIMIT=5".
pub fn play(scene: fn()) {
  settings: [Str] = [
    "ADMIN_EMAIL=admin@example.com",
    "ADMIN_PASSWORD=a-password",
    "SMTP={scenarios.mail_relay_address("smtp")}",
    "MAIL_FROM=app@example.com",
    "SITE_URL=https://app.example",
  ]

  scenarios.run(main, settings: settings, scene)
}

// Keep this in step with "Try it" in README.md.
test "the README's example goes from an empty district to next year's outlook"
    with scenarios, test_tabs {
  set_time_limit(2m)
  play(() => {
    (ann, bo) = (apply_by_form("Ann", "Ash"), apply_by_form("Bo", "Box"))
    admin = open_tab("/", browser: "admin")
    sign_in_by_form(admin, "admin", "a-password")
    admin.click(css("nav a[href='/treasurers']"))
    admin.click("Let in Ann")
    admin.click("Let in Bo")
    admin.click("Parishes")
    admin.click("Add a parish")
    admin.type("Name", "Minster")
    admin.type("Size band", "large")
    admin.click("Add")

    ann.visit("/")
    ann.type("How many parishes could you review?", "1")
    ann.click("Save my offer")
    admin.reload()
    admin.click("Ask Ann to review Box")

    ann.reload()
    ann.click("Accept Box")
    ann.click("Box")
    ann.type("What did you find?", "in_order")
    ann.click("Hand in my report")

    bo.visit("/")
    bo.click("Read the report")
    bo.click("Confirm it's done")
    bo.click("Yes, it's done")

    admin.click("Next year")
    expect admin.is_visible("1 of 1 large parish will have nobody eligible.")
    expect admin.texts(css(".large a")) == ["Minster"]
    expect admin.texts(css(".large small")) == ["One band short: Ann"]
  })
}

fn apply_by_form(name: Str, parish_name: Str) -> BrowserTab {
  tab = open_tab("/", browser: name)
  join_by_form(tab, name)
  tab.type("Whose books do you keep?", parish_name)
  tab.click("Small")
  tab.click("Ask to join")
  tab
}
