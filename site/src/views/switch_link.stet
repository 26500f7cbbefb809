import ../rules/switch { Switch }
import ../state/focus

// A switch's name, which makes it the central switch when it's pressed.
pub view SwitchLink(switch: Switch) {
  <button class="link switch-link" on.click={focus.center_on(switch.id)}>{switch.name}</button>
}
