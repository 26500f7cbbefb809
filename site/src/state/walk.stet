// Walking along the trail one rule at a time.
import ./focus

const pace = 1400ms

// How many steps have been taken. It's none while the page shows the result.
var position: Int? = none

// An edit can shorten the trail under the walk.
pub live taken: Int? = if (@position else 0) <= focus.steps.size { @position } else { none }

// A walk that isn't shown is over, so nothing but the person can bring it back.
tested claim @position == @taken

task end_if_cut_short {
  run while @position != @taken

  finish()
}

fn move_to(count: Int) {
  @position = if 0 <= count <= focus.steps.size { count } else { none }
}

pub fn go_to(count: Int) {
  play.stop()
  move_to(count)
}

pub fn next() { go_to((@taken else -1) + 1) }

pub fn back() { go_to((@taken else focus.steps.size + 1) - 1) }

pub fn finish() {
  play.stop()
  @position = none
}

pub action play() {
  restart if running

  move_to(@taken else 0)
  while @taken is not none {
    await sleep(pace)
    move_to((@taken else return) + 1)
  }
}
