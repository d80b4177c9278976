// The scrapbook, lying open.
import browser
import icons { Icon }
import widgets/dialog
import ./paint/frieze
import ./play
import ./rules/doodle { doodle_of, in_svg }
import ./rules/fling { Fling }
import ./rules/manner { Manner, recipe }
import ./rules/rumor { Rumor }
import ./rules/verdicts { Tale, tales_of }
import ./shelf

pub view Book() {
  <dialog.Dialog class="book light" aria-label="Scrapbook" on.close={play.close_book()}>
    <header>
      <h2>"His Scrapbook"</h2>
      <p>{play.tally}</p>
      <button aria-label="Close" on.click={play.close_book()}><Icon name={icons.x}/></button>
    </header>
    <canvas aria-hidden="true" on.mount={keep_frieze_painted(element)}></canvas>
    if shelf.has_failed {
      <p class="unsaved">
        "The scrapbook can't be saved in this browser, so new cuttings last only for this visit."
      </p>
    }
    for manner in Manner.all {
      <Chapter manner={manner}/>
    }
    <footer><button on.click={ask_to_start_afresh()}>"Start afresh"</button></footer>
  </dialog.Dialog>
}

// A graphics reset wipes it.
fn keep_frieze_painted(canvas: HTMLCanvasElement) {
  pen = canvas.get_context("2d") else return
  frieze.paint(pen)
  canvas.on_contextrestored(_ => frieze.paint(pen))
}

action ask_to_start_afresh() {
  skip if running

  is_agreed = await dialog.confirm(
    "Empty the scrapbook?",
    detail: "Every cutting will be thrown away, for good.",
    accept: "Empty it",
    decline: "Keep it",
    is_destructive: true,
  )

  if is_agreed { play.start_afresh() }
}

view Chapter(manner: Manner) {
  <section class="chapter {manner.name}" aria-label={manner.name}>
    <hgroup><h3>"The {manner.name}"</h3><p>{recipe(manner)}</p></hgroup>
    <ul>
      for tale in tales_of(manner) {
        if play.game.festival.book.fling_of(tale) is some(fling) {
          <Clipping tale={tale} fling={fling}/>
        } else {
          <li class="gap">"Not heard yet"</li>
        }
      }
    </ul>
  </section>
}

view Clipping(tale: Tale, fling: Fling) {
  live script = tale.script()
  live rumor = Rumor(fling, tale.manner)

  <li class="cutting">
    <span class="stars" role="img" aria-label="One star out of five">"★☆☆☆☆"</span>
    <h4>{@script.review}</h4>
    <ol>
      for rank, line in @script.lines key rank {
        <li>
          <svg viewBox="-56 -56 112 112" aria-hidden="true">
            <polyline points={in_svg(doodle_of(@rumor, rank))}/>
          </svg>
          {line}
        </li>
      }
    </ol>
    <button aria-label="Encore: {@script.review}" on.click={play.ask_for_encore(tale)}>
      <Icon name={icons.repeat}/>"Encore"
    </button>
  </li>
}
