// The notice that some of what's saved couldn't be read. Both screens show it, since the page may
// open on either, and the deadlines in that text aren't being watched.
import widgets/dialog
import ../desk
import ../sharing

pub view UnreadableNotice() {
  if not desk.unreadable.is_empty() {
    <div class="alert danger unreadable">
      <p role="alert">"Something saved in this browser couldn't be read."</p>
      <div class="row">
        <button class="small" on.click={sharing.download_unreadable()}>"Download it"</button>
        <button class="small" on.click={delete(desk.unreadable)}>"Delete it"</button>
      </div>
    </div>
  }
}

// The yes is for these texts, and not for any that turn up while the question is open.
action delete(texts: List<Text>) {
  skip if running

  if await dialog.confirm(
    "Delete what couldn't be read?",
    detail: "It may hold a contract and its dates, so download it first. This can't be undone.",
    accept: "Delete",
    is_destructive: true,
  ) {
    desk.discard(texts)
  }
}
