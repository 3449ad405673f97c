// What the club calls each rule.
import ./ropes { Policy, Reach, Rule }

pub table name(rule: Rule) -> Str {
  :mean      => "Mean Room"
  :median    => "Median Lounge"
  :quartiles => "Quartile Cellar"
}

// The multiples that textbooks most often use.
pub table usual_reach(rule: Rule) -> Reach {
  :mean      => 20
  :median    => 30
  :quartiles => 15
}
