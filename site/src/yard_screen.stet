// The first screen: the state of the whole yard today.
import locale
import ../../src/calendar
import ./shell { Shell }

view YardScreen() at "/" in Shell {
  live today = await Server.calendar.today()

  <title>"The yard"</title>
  <hgroup><h1>"The yard"</h1><p>{locale.date(@today, :full)}</p></hgroup>
}
