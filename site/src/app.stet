// The One Star Scarecrow: fling him, and the crows pass on ever ruder impressions of it.
import ./field { Field }

view Page() {
  <main class="dark">
    <div class="stage"><Field/></div>
    <footer><h1>"The One Star Scarecrow"</h1></footer>
  </main>
}
