import ./guest_list { Sheet }
import ./night { by_value }
import ./ropes { Policy, Reach, Rule }

fn night_of(numbers: [i8], rule: Rule, reach: Reach) -> Night {
  lines = numbers.map(number => "{Int(number) * Int(number).abs()}").join("\n")
  list = guest_list.try_read(Sheet { lines }) else panic("those are numbers")
  Night(list, Policy { rule, reach })
}

test "every guest is drawn in view, and on the right side of the ropes" (
  first: i8,
  rest: List<i8>,
  rule: Rule,
  reach: Reach,
) {
  played = night_of([first] + rest[..min(rest.size, 20)], rule, reach)
  for step in 0..=played.last_step() {
    beat = played.beat(step)
    axis = camera(played, beat, 420.0)
    shown = Scene(played, beat, axis, depths(by_value(played.list)), 420.0)
    expect shown.people.map(person => person.guest).sorted() == played.list.everyone()
    expect shown.people.count(person => person.y == pavement) == played.roll_call(beat).outside.size

    for person in shown.people {
      expect 0.0 < person.x < 420.0
      x = person.x - slant * (floor_front - person.y)
      past_rope = max(shown.low.x - x, x - shown.high.x)
      match person.standing {
        :dancing => expect past_rope < 0.0
        :on_rope => expect past_rope.abs() < 1e-6
        :spotted => expect past_rope > 0.0
        :outside => expect person.y == pavement
      }
    }
  }
}
