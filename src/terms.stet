// The federation's terms for a hearing, which the operator sets.
import settings
import ./overlap { Percent }

pub type Days = Int where 1 <= it <= 365

pub data Terms { threshold: Percent = 25, response_days: Days = 15 }

pub fn from_settings() -> Terms {
  usual = Terms {}
  Terms {
    threshold: settings.int("OVERLAP_PERCENT", 1, 100) else usual.threshold,
    response_days: settings.int("RESPONSE_DAYS", 1, 365) else usual.response_days,
  }
}
