// Today's date where the person is, which moves on at midnight in a tab that's been left open.
import locale
import ./rules/plan { Day, day_of }

pub var today = read_today()

fn read_today() -> Day {
  date = locale.local_date(Clock.now()) else panic("the device has no date")
  day_of(date) else panic("the device's date isn't between 2000 and 2199")
}

// A timer for midnight would be late if the device slept, so this just keeps looking.
task follow_the_date {
  loop {
    await sleep(1s)
    @today = read_today()
  }
}
