// Downloads the desk as a file and restores one, and warns when the cases aren't the analyst's
// own, or aren't being saved.
import browser
import icons { Icon }
import json
import uploads
import widgets/dialog
import widgets/toasts
import ../calendar
import ../rules/desk { Desk }
import ../samples/sample_desk { edited_samples }
import ../store
import ../unreadable

pub view Backups() {
  <div class="panel stack">
    <hgroup>
      <h2>"Your data"</h2><p>"It's kept in this browser alone, so back it up now and then."</p>
    </hgroup>
    <button
      on.click={Files.download(
        File([json.encode(store.desk)], "dispute-desk-{calendar.today}.json")
      )}
    >
      <Icon name={icons.download}/>"Download a backup"
    </button>
    <uploads.FileButton
      accept=".json"
      multiple={false}
      on.files={for file in value { restore(file) }}
    >
      <Icon name={icons.upload}/>"Restore a backup"
    </uploads.FileButton>
    if unreadable.text is some(text) {
      <button on.click={Files.download(File([text], "dispute-desk-unreadable.json"))}>
        <Icon name={icons.download}/>"Download the unreadable desk"
      </button>
    }
  </div>
}

action restore(file: File) {
  skip if running

  text = await Files.read_text(file)
  restored = json.try_decode<Desk>(text else "") else {
    toasts.show("That file isn't a backup of a desk, or it's damaged.", kind: :error)
    return
  }

  detail = "Its rules and {restored.disputes.size.with_noun("case", "cases")} will replace all that's here."
  if await dialog.confirm(
    "Restore this backup?",
    detail: detail,
    accept: "Restore",
    is_destructive: true,
  ) {
    store.change(desk => desk.restore(restored), notice: "The backup was restored")
  }
}

pub view DataNotice() {
  // The slot's own notice comes only once, and can be dismissed.
  if store.is_unsaved {
    <p class="notice danger">
      "Your latest changes aren't saved, and will go when this page closes. Download a backup under Rules, and then delete some old cases to make room."
    </p>
  }
  if store.is_unreadable {
    <p class="notice danger" role="alert">
      "Your saved desk couldn't be read, so these are sample cases. Under Rules, you can download it as it is, or restore a backup."
    </p>
  } else if not store.desk.samples.is_empty() {
    <p class="notice">
      "This desk has sample cases for you to try. "
      <button class="link" on.click={remove_samples()}>"Remove the samples"</button>
    </p>
  }
}

fn remove_samples() {
  store.change(
    desk => desk.remove_samples(edited_samples(desk)),
    notice: "The samples were removed",
  )
}
