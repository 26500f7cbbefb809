import ../rules/losses { Loss }
import ../rules/words { people_count }
import ../state/workspace

// Why Apply is refused, if it is.
pub view ApplyRefusal() {
  if not workspace.can_apply {
    <div class="alert danger refusal">
      <p><b>"This trial can’t be applied."</b></p>
      <ul>
        for loss in workspace.protected_losses key loss.switch.id {
          <li>{loss_text(loss)}</li>
        }
      </ul>
      <p>"To give up a protected switch, first apply a trial that unticks it."</p>
    </div>
  }
}

pub fn loss_text(loss: Loss) -> Text {
  "{people_count(loss.losers.size)} would lose {loss.switch.name}, which is protected."
}
