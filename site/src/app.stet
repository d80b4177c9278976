// The One Star Scarecrow: fling him, and the crows pass on ever ruder impressions of it.
import ./field { Field }
import ./playbill { Playbill }

view Page() {
  <main class="dark">
    <div class="stage"><Field/></div>
    <Playbill/>
  </main>
}
