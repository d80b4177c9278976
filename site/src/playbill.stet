// The bar below the field, with his rating, a hint, and buttons that do what a pointer can.
import icons { Icon }
import ./play
import ./review
import ./rules/crowd
import ./rules/festival { Festival }
import ./rules/manner { recipe }
import ./rules/stunt { Stunt }
import ./sound

pub view Playbill() {
  <div class="buttons spare"><StuntButtons is_in_bar={false}/></div>
  <footer>
    <hgroup><h1>"The One Star Scarecrow"</h1><Rating/></hgroup>
    <Hint/>
    <div class="buttons">
      <StuntButtons is_in_bar={true}/>
      <button on.click={play.pluck()}>"Pluck"</button>
      <button aria-label="Sound" aria-pressed={sound.is_on} on.click={sound.toggle()}>
        <Icon name={if sound.is_on { icons.volume_2 } else { icons.volume_x }}/>
      </button>
    </div>
    <ScrapbookButton/>
    <p class="sr-only" role="status">
      if review.words is some(words) { "One star. {words}" }
    </p>
  </footer>
}

view StuntButtons(is_in_bar: Bool) {
  for stunt in Stunt.all {
    if stunt.is_in_bar != is_in_bar { continue }
    <button on.click={play.start_stunt(stunt)}>{stunt.label}</button>
  }
}

view ScrapbookButton() {
  live is_celebrating = play.recent.any(happening => happening.cue is :pasted(_))

  <button
    class="scrapbook"
    class.celebrating={@is_celebrating}
    aria-haspopup="dialog"
    on.click={play.open_book()}
  >
    "Scrapbook " <small>{play.tally}</small>
  </button>
}

view Rating() {
  live is_reviewed = play.game.festival.reviews > 0
  live seated = play.game.festival.crowd.seated(play.game.festival.now)

  <p class="rating">
    if @is_reviewed {
      <span class="stars" role="img" aria-label="One star out of five">"★☆☆☆☆"</span>
      " {attendance(@seated)}"
    } else {
      "No reviews yet"
    }
  </p>
}

fn attendance(seated: Int) -> Text {
  if seated == 0 { return "Word is getting out" }
  if seated == crowd.capacity { "Sold out: {seated} critics" } else { "{seated} in the crowd" }
}

view Hint() {
  live hint = hint_for(play.game.festival)

  <p class="hint" aria-live="polite">{@hint}</p>
}

fn hint_for(festival: Festival) -> Text {
  if festival.encore is not none { return "Your encore is coming, once the critic is free." }
  if festival.ceremony_age() is not none { return "His Lifetime Achievement Award is one star." }
  if festival.reviews >= 4 and festival.suggestion() is some(manner) {
    return "Try a {manner.name}. {recipe(manner)}"
  }

  hint_after(festival.reviews)
}

table hint_after(reviews: Int) -> Str {
  0    => "Grab his hat or a sleeve, stretch him, and let go."
  1    => "A small droop and a wild spin start different rumors."
  2    => "Pluck the bunting to bounce them mid-performance."
  3    => "Pull him straight up, or give him a good shake."
  else => "Surely the next one will get two stars."
}
