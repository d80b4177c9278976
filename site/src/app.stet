// The One Star Scarecrow: fling him, and the crows pass on ever ruder impressions of it.
import ./book { Book }
import ./field { Field }
import ./play
import ./playbill { Playbill }
import ./sound

view Page() {
  <main
    class="dark"
    on.pointerdown={if not event.touch { sound.wake() }}
    on.pointerup={sound.wake()}
    on.keydown={sound.wake()}
  >
    <div class="stage"><Field/></div>
    <Playbill/>
    if play.is_book_open { <Book/> }
  </main>
}
