import ./rules/guests { Guest }
import ./views/figure { Portrait }

view Page() {
  <main class="flow">
    <h1>"Roll Call in Bathrobes"</h1>
    <div class="row">
      for guest in Guest.all {
        <figure style.width="8rem">
          <Portrait guest={guest}/><figcaption>{guest.title}</figcaption>
        </figure>
      }
    </div>
  </main>
}
