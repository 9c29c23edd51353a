// How the page words things, so that every screen says them the same way.
import locale
import time
import ../../share/waits { ClearDate }
import ../../src/holds { Hold }
import ../../src/roles { Role }
import ./dates { days_between }

pub table role(of: Role) -> Str {
  :hand    => "Ranch hand"
  :vet     => "Veterinarian"
  :shipper => "Shipping manager"
  :owner   => "Owner"
}

pub fn animals(count: Int) -> Text { count.with_noun("animal", "animals") }

pub fn days(count: Int) -> Text { count.with_noun("day", "days") }

// Why an animal is held, in a line.
pub fn reason(hold: Hold) -> Text {
  given = "on {locale.date(hold.date, :month_and_day)}, {hold.wait_days}-day wait"
  match hold.recipient {
    :animal => "Got {hold.medicine} {given}"
    :pen(pen) => "Was in {pen} when an unknown animal got {hold.medicine} {given}"
    :group(count, :all) => "All {animals(count)} in its group got {hold.medicine} {given}"
    :group(count, :one) => "One of {animals(count)}, perhaps this one, got {hold.medicine} {given}"
    :feed(pen, none) => "Is on medicated feed in {pen}: {hold.medicine}, {hold.wait_days}-day wait"
    :feed(pen, some(last)) => "Was on medicated feed in {pen} until {locale.date(last, :month_and_day)}: {hold.medicine}, {hold.wait_days}-day wait"
  }
}

pub fn clear_date(clear_on: ClearDate) -> Text {
  if clear_on is :on(date) { locale.date(date) } else { "No clear date" }
}

// A treatment, without saying that it reached any animal.
pub fn dose(hold: Hold) -> Text {
  if hold.recipient is :feed(pen, last) {
    through = if last is some(date) { " to {locale.date(date, :month_and_day)}" } else { "" }
    return "{hold.medicine} fed in {pen} from {locale.date(hold.date, :month_and_day)}{through}, {hold.wait_days}-day wait"
  }

  place = if hold.recipient is :pen(pen) { " in {pen}" } else { "" }
  "{hold.medicine} given{place} on {locale.date(hold.date, :month_and_day)}, {hold.wait_days}-day wait"
}

pub fn days_away(date: time.Date, today: time.Date) -> Text {
  count = days_between(today, date)
  if count == 1 { "tomorrow" } else { "in {days(count)}" }
}
