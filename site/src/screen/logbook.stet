// The dialog with the player's runs, and a calendar of nights.
import icons { Icon }
import time { Date }
import widgets/dialog
import ../navigation
import ../nights
import ../rules/address { address_of }
import ../rules/calendar { night_after_key, weeks_of }
import ../rules/grades { Grade, in_grade }
import ../rules/wild { tent_of_the_night }
import ../saves
import ../score
import ../words
import ./star_row { StarRow }

pub view Logbook(today: Date, on.close) {
  var month = today.year_month()

  fn turn(months: Int) {
    if @month.plus_months(months) is some(to) and to <= today.year_month() { @month = to }
  }

  fn go_to(night: Date) {
    @month = night.year_month()
    Window.focus("night-{night.day}")
  }

  task begin_at_tonight { go_to(today) }

  <dialog.Dialog class="logbook" aria-label="Logbook" on.close={on.close()}>
    <header>
      <h2>"Logbook"</h2>
      <dl>
        <div><dt>"Run"</dt><dd id="run">{nights.run}</dd></div>
        <div><dt>"Longest"</dt><dd id="longest">{nights.logbook.longest_run()}</dd></div>
      </dl>
      <button class="ghost icon" aria-label="Close" on.click={on.close()}>
        <Icon name={icons.x}/>
      </button>
    </header>
    // A button that's only marked as disabled keeps the focus, when it has turned as far as it can.
    <div class="months">
      <button
        class="ghost icon"
        aria-label="Previous month"
        aria-disabled={@month.plus_months(-1) is none}
        on.click={turn(-1)}
      >
        <Icon name={icons.chevron_left}/>
      </button>
      <h3 id="month" aria-live="polite">{words.month_title(@month)}</h3>
      <button
        class="ghost icon"
        aria-label="Next month"
        aria-disabled={@month >= today.year_month()}
        on.click={turn(1)}
      >
        <Icon name={icons.chevron_right}/>
      </button>
    </div>
    <table aria-labelledby="month">
      <thead>
        <tr>
          for name in ["Mon", "Tue", "Wed", "Thu", "Fri", "Sat", "Sun"] { <th>{name}</th> }
        </tr>
      </thead>
      <tbody>
        for row, week in weeks_of(@month) key row {
          <tr>
            for place, day in week key place {
              <td>
                if day is some(night) {
                  <Night night={night} today={today} on.move={go_to(value)} on.choose={on.close()}/>
                }
              </td>
            }
          </tr>
        }
      </tbody>
    </table>
    <p>
      "A moon marks a night that you escaped on time. Each night has stars for Easy, Medium and "
      "Hard, and opens in {saves.chosen_grade.title}."
    </p>
  </dialog.Dialog>
}

view Night(night: Date, today: Date, on.move: Date, on.choose) {
  number = tent_of_the_night(night) else panic("every night has a tent")
  is_on_time = nights.logbook.has(night)

  if night > today {
    <div class="night later" class.on-time={is_on_time}>
      <DayOfMonth night={night} is_on_time={is_on_time}/>
    </div>
    return
  }

  stars = Grade.all.map(grade => (grade, score.stars(in_grade(number, grade))))

  <a
    id="night-{night.day}"
    class="night"
    class.on-time={is_on_time}
    href={address_of(navigation.in_chosen_grade(number))}
    aria-label={spoken(night, is_on_time, stars)}
    aria-current={if night == today { "date" }}
    on.click={on.choose()}
    on.keydown={
      // The browser's own shortcuts, such as Alt and Left for Back, are left to it.
      if event.alt or event.ctrl or event.meta { return }
      to = night_after_key(event.key, night, today) else return
      event.prevent_default()
      on.move(to)
    }
  >
    <DayOfMonth night={night} is_on_time={is_on_time}/>
    for (grade, earned) in stars key grade {
      <span class="grade {grade.name}"><i>{grade.title[..1]}</i><StarRow earned={earned}/></span>
    }
  </a>
}

view DayOfMonth(night: Date, is_on_time: Bool) {
  <b>
    "{night.day}"
    if is_on_time { <Icon name={icons.moon}/> }
  </b>
}

fn spoken(night: Date, is_on_time: Bool, stars: [(Grade, Int)]) -> Text {
  mark = if is_on_time { ", on time" } else { "" }
  grades = stars.map(((grade, earned)) => "{grade.title} {earned.with_noun("star", "stars")}")
  "{words.date_title(night)}{mark}: {grades.join(", ")}"
}
