// The first screen, which passes each person on to the one that they work at.
import icons { Icon }
import router
import ../../src/account
import ./layout { Shell }

view HomeScreen() at "/" in Shell {
  live me = await Server.account.me()

  task pass_on {
    restart on @me

    if @me.may_dispatch {
      router.replace("/board")
    } else if @me.role is :crew {
      router.replace("/crew")
    }
  }

  if @me.role is :waiting {
    <div class="empty">
      <Icon name={icons.hourglass}/>
      <h1>"You've joined, {@me.name}"</h1>
      <p>"Ask a supervisor to give you a role. This screen will change as soon as they have."</p>
    </div>
  }
}
