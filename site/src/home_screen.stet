// Everyone's first screen.
import ../../src/account
import ./layout { Shell }

view HomeScreen() at "/" in Shell {
  live name = await Server.account.my_name()

  <title>"Staff survey"</title>
  <h1>"Hello, {@name}"</h1>
}
