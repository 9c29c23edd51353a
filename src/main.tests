// Scenes run the real main on a simulated network, disk and clock.
import time
import server/scenarios
import ./crew { stocked_yard }  // so that stet eval has it

// Starts the server and runs a scene. Put any settings that the server needs here, as in "LIMIT=5".
pub fn play(scene: fn()) {
  settings: [Str] = [
    "ADMIN_EMAIL=admin@example.com",
    "ADMIN_PASSWORD=a-password",
    "SMTP={scenarios.mail_relay_address("smtp")}",
    "MAIL_FROM=app@example.com",
    "SITE_URL=https://app.example",
  ]

  scenarios.run(main, settings: settings, scene)
}

// A scene starts on March 1, 2027. Earlier days count back from there, so day 0 is February 28.
pub fn march(day: Int) -> time.Date {
  time.Date { year: 2027, month: 3, day: 1 }.plus_days(day - 1) else panic("that's far from 2027")
}

// A scene starts at 3 a.m. at the yard, so this goes from there to 11:59 p.m.
pub fn wait_until_a_minute_to_midnight() { scenarios.wait(20h + 59m) }
