// The first screen.
import icons { Icon }
import ../../src/account
import ./layout { Shell }

view HomeScreen() at "/" in Shell {
  live me = await Server.account.me()

  if @me.role is :waiting {
    <div class="empty">
      <Icon name={icons.hourglass}/>
      <h1>"You've joined, {@me.name}"</h1>
      <p>"Ask a supervisor to give you a role. This screen will change as soon as they have."</p>
    </div>
  }
}
