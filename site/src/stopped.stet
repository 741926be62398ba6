// What's shown in place of the page when the saved records can't be read.
import ./saving
import ./setup/records { RestoreButton, StartAfreshButton }

pub view Stopped() {
  <main class="screen">
    <section class="panel">
      <h1>"Morning Cover Sheet has stopped"</h1>
      <p class="alert danger storage-warning" role="alert">
        "Your saved records couldn't be read. Nothing will be saved until you restore a backup or start afresh."
      </p>
      if saving.has_failed {
        <p class="alert danger" role="alert">
          "That couldn't be saved. This browser's storage is full, or turned off."
        </p>
      }
      <div class="row"><RestoreButton/><StartAfreshButton/></div>
    </section>
  </main>
}
