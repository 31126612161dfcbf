// Says so for as long as this tab has moves that aren't saved.
import icons { Icon }
import ./saving
import ./stage

pub view UnsavedWarning() {
  // A screen reader only announces an alert that was already there, so this one starts empty.
  <div class="track while-{stage.act.name}" role="alert">
    if saving.has_unsaved_moves {
      <p class="unsaved"><Icon name={icons.triangle_alert}/>"Your moves aren't being saved"</p>
    }
  </div>
}
