import ../rules/words { protected_loss_text }
import ../state/counts
import ../state/release

// Why Apply is refused, if it is.
pub view ApplyRefusal() {
  if not release.can_apply {
    <div class="alert danger refusal">
      <p><b>"This trial can’t be applied."</b></p>
      <ul>
        for loss in counts.protected_losses key loss.switch.id {
          <li>{protected_loss_text(loss)}</li>
        }
      </ul>
      <p>"To give up a protected switch, first apply a trial that unticks it."</p>
    </div>
  }
}
