// Sends each person on to their own first screen.
import router
import ../../src/account
import ./layout { Shell }

view HomeScreen() at "/" in Shell {
  live me = await Server.account.me()

  task move_on {
    if @me.role is :agent { router.replace("/claims") } else { router.replace("/review") }
  }
}
