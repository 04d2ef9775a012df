// The first screen.
import ./layout { Shell }
import ../../src/account

view HomeScreen() at "/" in Shell {
  live me = await Server.account.me()

  <h1>"Hello, {@me.name}"</h1>
}
