import ./census { take_census }
import ./chain { blocking_chain }
import ./helpers { Tweak, board_from, plainly_has, some_people }
import ./obstacles { other_obstacles }

test "each exclusion in someone's way says truly that its switch is on, or else would be" (
  tweaks: [Tweak],
) {
  // These links give most boards both kinds of exclusion.
  board =
    board_from([Tweak.range(1, 1, 30), :needs(2, 1), :needs(3, 1), :link(3, 2, :off)] + tweaks)
  for outcome in take_census(board, [some_people[0], some_people[13], some_people[27]]) {
    person = outcome.person
    for center in board.switches {
      said = blocking_chain(board, center.id, person)
          .map(step => (step, failure_text(board, step, person)))
        + other_obstacles(board, center.id, person)
          .map(step => (step, obstacle_text(board, step, outcome)))
      for (step, text) in said {
        :link(Link { target, must_be: :off }) = step.rule else continue
        verb = if plainly_has(board, target, person) { "is" } else { "would be" }
        expect text.contains("but S{target} {verb} on for {person.first_name()}")
      }
    }
  }
}
