// The first screen.
import ./layout { Shell }

view TodayScreen() at "/" in Shell {
  <title>"Today"</title>
  <h1>"Today"</h1>
}
