// Saving her lines to a file, and bringing them back.
import browser
import json
import ../calendar/notebook { Notebook }
import ../state/book

pub view SpareCopy() {
  var outcome = ""
  var files_read = 0

  action bring_back(file: File) {
    queue if running

    text = await Files.read_text(file) else ""
    if json.try_decode<Notebook>(text) is some(spare) {
      book.replace_with(spare)
      @outcome = "Brought back {spare.lines.size.with_noun("line", "lines")}."
    } else {
      @outcome = "That file isn’t a copy from this page, so nothing has changed."
    }

    // A new key replaces the field, so that the same file can be chosen again.
    @files_read += 1
    Window.focus("spare-copy")
  }

  <section>
    <h3>"A spare copy"</h3>
    <p>"Your lines and holidays are kept only in this browser. A copy keeps them safe."</p>
    <div>
      <button on.click={Files.download(File([json.encode(book.current)], "my-calendar.json"))}>
        "Save a copy"
      </button>
    </div>
    <label class="choice">
      "Replace them with a copy"
      <input
        id="spare-copy"
        type="file"
        key={@files_read}
        on.change={for file in event.files { bring_back(file) }}
      />
    </label>
    <p role="status"><b>{@outcome}</b></p>
  </section>
}
