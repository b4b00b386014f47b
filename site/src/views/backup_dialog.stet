// Taking the log out of this browser, and bringing it back.
import browser
import icons { Icon }
import locale
import uploads
import widgets/dialog
import widgets/toasts
import ../rules/shop
import ../state

pub view BackupDialog(on.close) {
  var problem: Text? = none

  fn download() {
    name = if locale.local_date(Clock.now()) is some(today) {
      "edge-log-{today}"
    } else {
      "edge-log"
    }

    Files.download(File([state.backup()], "{name}.json"))
  }

  action restore(file: File) {
    skip if running

    @problem = none
    backup = shop.read_backup(await Files.read_text(file) else "") else {
      @problem = "That file isn't a backup from this page, so nothing was changed."
      return
    }

    count = backup.tools.size.with_noun("tool", "tools")
    is_sure = await dialog.confirm(
      "Replace this log?",
      detail: "The backup has {count}. It takes the place of everything here.",
      accept: "Replace",
      is_destructive: true,
    )

    if not is_sure { return }
    state.restore(backup)
    toasts.show("Restored {count}.", kind: :success)
    await on.close()
  }

  <dialog.Dialog aria-label="Backup" on.close={on.close()}>
    <div class="stack">
      <h2>"Backup"</h2>
      <p>
        "Your log is kept in this browser and nowhere else. Download a copy to keep it safe, or to move it to another device."
      </p>
      <div class="row">
        <button class="primary" disabled={state.tools.is_empty()} on.click={download()}>
          <Icon name={icons.download}/>"Download a backup"
        </button>
        <uploads.FileButton
          accept=".json"
          multiple={false}
          on.files={for file in value { restore(file) }}
        >
          <Icon name={icons.upload}/>"Restore a backup"
        </uploads.FileButton>
        <button class="ghost end" on.click={on.close()}>"Close"</button>
      </div>
      if @problem is some(message) { <p class="danger" role="alert">{message}</p> }
    </div>
  </dialog.Dialog>
}
