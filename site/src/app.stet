// The One Star Scarecrow: fling him, and the crows pass on ever ruder impressions of it.
import widgets/dialog
import ./book { Book }
import ./field { Field }
import ./play
import ./playbill { Playbill }
import ./shelf
import ./sound

// The book is emptied only after a yes, and nothing else touches what's saved but a new cutting.
claim before shelf.erase() { dialog.confirm returned true }
claim never uses Storage.set except [shelf.erase, shelf.keep]

view Page() {
  <main
    class="dark"
    on.pointerdown={if not event.touch { sound.wake() }}
    on.pointerup={sound.wake()}
    on.keydown={sound.wake()}
  >
    <div class="stage"><Field/></div>
    <Playbill/>
    if play.is_book_open { <Book/> }
    <dialog.ConfirmDialog/>
  </main>
}
