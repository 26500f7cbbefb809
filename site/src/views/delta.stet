import ../rules/switch { Id }
import ../state/counts

// How many people gain and lose a switch in the trial. They aren't netted, since that would hide
// the losers.
pub view Delta(id: Id) {
  if counts.impact_for(id) is some(impact) {
    if not impact.gainers.is_empty() {
      <span class="delta gain">"+{impact.gainers.size.with_commas()}"</span>
    }
    if not impact.losers.is_empty() {
      <span class="delta loss">"−{impact.losers.size.with_commas()}"</span>
    }
  }
}
