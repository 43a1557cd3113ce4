// The dialog in which to choose a tent.
import icons { Icon }
import widgets/dialog
import ../game
import ../navigation
import ../nights
import ../rules/address { address_of }
import ../rules/grades { TentName }
import ../rules/trail { Campground, TentNumber, trail_length }
import ../score
import ./star_row { StarRow }

pub view TrailMap(on.close) {
  tonight = navigation.in_chosen_grade(nights.tonight)

  <dialog.Dialog class="trail" aria-label="The trail" on.close={on.close()}>
    <header>
      <h2>"The trail"</h2>
      <p id="star-total">"{score.stars_on_trail} of {3 * trail_length} stars"</p>
      <button class="ghost icon" aria-label="Close" on.click={on.close()}>
        <Icon name={icons.x}/>
      </button>
    </header>
    <div class="campgrounds">
      for campground in Campground.all {
        <div>
          <h3>{campground.title}</h3>
          <div class="tents">
            for number in campground.tents() { <TentLink number={number} on.choose={on.close()}/> }
          </div>
        </div>
      }
    </div>
    <div class="wild">
      <a
        class="button"
        href={address_of(tonight)}
        aria-label="Tonight's tent"
        on.click={on.close()}
      >
        <Icon name={icons.moon}/>"Tonight's tent"
        <small>{tonight.grade.title}</small>
        <StarRow earned={score.stars(tonight)}/>
      </a>
      <button
        on.click={
          navigation.go_wild()
          on.close()
        }
      >
        <Icon name={icons.dices}/>"Surprise me"
      </button>
    </div>
  </dialog.Dialog>
}

view TentLink(number: TentNumber, on.choose) {
  tent = TentName { number }
  earned = score.stars(tent)

  <a
    class="tent"
    class.escaped={earned > 0}
    href={address_of(tent)}
    aria-label="Tent {number}, {earned.with_noun("star", "stars")}"
    aria-current={if number == game.number { "page" }}
    autofocus={number == game.number}
    on.click={on.choose()}
  >
    <svg viewBox="0 0 60 44" aria-hidden="true">
      <path d="M30 6L4 42h52zM26 1l4 5 4-5"/>
      <text x="30" y="37">{number}</text>
    </svg>
    <StarRow earned={earned}/>
  </a>
}
