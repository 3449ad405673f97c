// What the club calls each rule.
import ./ropes { Policy, Reach, Rule }

pub table name(rule: Rule) -> Str {
  :mean      => "Mean Room"
  :median    => "Median Lounge"
  :quartiles => "Quartile Cellar"
}

// The multiples that textbooks most often use.
pub table usual_reach(rule: Rule) -> Reach {
  :mean      => 20
  :median    => 30
  :quartiles => 15
}

pub fn reach_text(reach: Reach) -> Text {
  if reach % 10 == 0 { "{reach / 10}" } else { "{reach / 10}.{reach % 10}" }
}

pub fn formula(policy: Policy) -> Text {
  reach = reach_text(policy.reach)
  match policy.rule {
    :mean => "mean ± {reach} SD"
    :median => "median ± {reach} MAD"
    :quartiles => "quartiles ± {reach} IQR"
  }
}

pub fn distance(policy: Policy) -> Text {
  (reach, plural) = (reach_text(policy.reach), if policy.reach == 10 { "" } else { "s" })
  match policy.rule {
    :mean => "{reach} standard deviation{plural} from the mean"
    :median => "{reach} median deviation{plural} from the median"
    :quartiles => "{reach} interquartile range{plural} beyond the quartiles"
  }
}

pub table spread_name(rule: Rule) -> Str {
  :mean      => "SD"
  :median    => "MAD"
  :quartiles => "IQR"
}

pub table explanation(rule: Rule) -> Str {
  :mean      => "SD is the sample standard deviation. One far guest drags the mean and stretches the SD, which gives others cover."
  :median    => "MAD is the median distance from the median, with no scaling. It makes no difference how far out the farthest guest is."
  :quartiles => "The quartiles are the medians of the lower and upper halves, and IQR is the gap between them. At 1.5 IQR, the ropes are a box plot's fences."
}
