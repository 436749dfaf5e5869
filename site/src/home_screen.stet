// A treasurer's first screen. Anyone else is sent on to theirs.
import router
import ../../src/account
import ./layout { Shell }

view HomeScreen() at "/" in Shell {
  live me = await Server.account.me()

  task send_on {
    run while @me.parish_id is none

    if @me.is_secretary { router.replace("/parishes") } else { router.replace("/join") }
  }

  <title>"My reviews"</title>
  if @me.parish_id is not none { <header><h1>"My reviews"</h1></header> }
}
