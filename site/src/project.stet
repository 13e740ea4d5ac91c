// What the page saves in the browser, and writes to a file.
import json { Json }
import ./rules/day { Day }
import ./rules/phone { Phone }

// `baseline` is the battery life in minutes that changes are compared with.
pub data Project { phone: Phone, baseline: Size? = none }
pub Project is Json

// A project that's compared with how it stands now.
pub fn Project.new(take phone: Phone) -> Project {
  baseline = Day(phone).life().map(minutes => Size(minutes))
  Project { phone, baseline }
}
