// Saves the election to a file, and opens one again.
import browser
import uploads
import ../backup
import ../store
import ./inputs { Problem }

pub view Backups() {
  var problem = ""

  action open(file: File) {
    skip if running

    @problem = ""
    if await Files.read_text(file) is some(text) and backup.read(text) is some(other) {
      _ = await store.offer_to_open(other)
    } else {
      @problem = "That file isn't a backup from this page, or it has been damaged."
    }
  }

  fn save() {
    Files.download(File([backup.write(store.night)], "{store.night.name()}.json"))
  }

  <div class="row">
    <button on.click={save()}>"Save a backup"</button>
    <uploads.FileButton accept=".json" multiple={false} on.files={for file in value { open(file) }}>
      "Open a backup"
    </uploads.FileButton>
  </div>
  <Problem message={@problem}/>
}
