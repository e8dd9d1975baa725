// The warning that some of what's shown would be lost with this tab. It can't be dismissed, and it
// takes up room of its own, so that it covers nothing.
import ../desk

pub view UnsavedWarning() {
  if desk.has_unsaved_work {
    <p class="alert danger unsaved" role="alert">
      <span>
        <strong>"Your changes couldn't be saved on this device."</strong>
        " Before you close or reload this tab, choose Export and then Save a backup in each "
        "contract that you've changed."
      </span>
    </p>
  }
}
