// Says when the party is, by the reader's own calendar.
import icons { Icon }
import locale
import time

pub view PartyDate(day: time.Date?) {
  var today = locale.local_date(Clock.now())

  (party, now) = (day else return, @today else return)

  <span class="party-date"><Icon name={icons.cake}/>{describe(party, now)}</span>
}

fn describe(party: time.Date, today: time.Date) -> Text {
  match party.day_number() - today.day_number() {
    0 => "The party is today"
    1 => "The party is tomorrow"
    days if days < 0 => "The party was on {locale.date(party)}"
    days => "Party in {days.with_commas()} days, on {locale.date(party)}"
  }
}
