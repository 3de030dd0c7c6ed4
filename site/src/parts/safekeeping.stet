// Backups, starting afresh, and notices about the register as a whole.
import browser
import icons { Icon }
import router
import uploads { FileButton }
import widgets/dialog
import widgets/toasts
import ../rules/backup
import ../rules/register { Register }
import ../store

pub view Safekeeping() {
  <div class="card stack">
    <h2>"Keeping it safe"</h2>
    <p>
      "The register is kept in this browser and nowhere else, so clearing the browser's data would "
      "erase it. Download a backup now and then, or to move to another computer."
    </p>
    <div class="row">
      <button on.click={download()}><Icon name={icons.download}/>"Download a backup"</button>
      <FileButton accept=".json" multiple={false} on.files={for file in value { restore(file) }}>
        <Icon name={icons.upload}/>"Restore a backup…"
      </FileButton>
      <button on.click={start_afresh()}>"Start an empty register…"</button>
    </div>
  </div>
}

pub view RegisterNotice() {
  // Changes that couldn't be saved outlast a link, so only closing or reloading the tab is asked
  // about.
  live leaving = router.hold_before_leaving(store.has_save_failed, "Lose your changes?")

  task let_links_through {
    run while @leaving.is_held

    @leaving.go_on()
  }

  if store.has_save_failed {
    <p class="alert danger" role="alert">
      <span>
        "This browser couldn't save your changes, which will be lost when the tab closes. "
        <button class="link" on.click={download()}>"Download them"</button>
      </span>
    </p>
  } else if store.is_unreadable {
    <p class="alert danger" role="alert">
      <span>
        "The register saved in this browser couldn't be read, so this is the sample, and nothing "
        "can be changed. "
        <button class="link" on.click={download()}>"Download it"</button>
        " for someone to mend, and then "
        <button class="link" on.click={ask_to_discard()}>"discard it"</button>
        ". After that you can restore a backup in Settings."
      </span>
    </p>
  } else if store.register.is_sample and router.segments().is_empty() {
    <p class="alert primary">
      <span>
        "This magazine is invented. Open a packet that's being read and try accepting a piece, or "
        <button class="link" on.click={start_afresh()}>"start your own register"</button>
        "."
      </span>
    </p>
  }
}

fn download() {
  Files.download(File([store.backup_text()], "submissions-{store.today}.json"))
}

action restore(file: File) {
  skip if running

  text = await Files.read_text(file) else ""
  restored = backup.read_backup(text) else {
    toasts.show("That file isn't a sound backup, so nothing was changed.", kind: :error)
    return
  }

  detail = "The backup has {restored.packets.size.with_noun("packet", "packets")}."
  if await dialog.confirm(
    "Replace all that's here?",
    detail,
    accept: "Restore",
    is_destructive: true,
  ) {
    store.change("Restored the backup.", it => it = copy restored)
  }
}

action ask_to_discard() {
  skip if running

  if await dialog.confirm(
    "Discard the register that couldn't be read?",
    "Unless you've downloaded it, it will be gone for good.",
    accept: "Discard",
    is_destructive: true,
  ) {
    store.discard_unreadable()
  }
}

action start_afresh() {
  skip if running

  detail = "Every packet, person and issue that's here now will be erased."
  if await dialog.confirm(
    "Start an empty register?",
    detail,
    accept: "Erase and start",
    is_destructive: true,
  ) {
    if store.change("Started an empty register.", it => it = Register()) {
      router.push("/settings")
    }
  }
}
