// Says that a save failed. Each screen makes room for it, so that it lies over nothing.
must not panic

import ../saving
import ./button { Button }

pub view SaveNotice() {
  if not saving.has_failed { return }

  <div class="save-notice" role="alert">
    <p>"Your changes couldn't be saved on this device."</p>
    <Button class="ghost" on.press={saving.dismiss()}>"Dismiss"</Button>
  </div>
}
