// Numbers the club's targets, and works out when each is highest at the hour of the meeting.

import ./calendar { Day }
import ./clocks { Offset }
import ./dials { Longitude }
import ./plane { Point }
import ./projection { Projection }
import ./sky { Target, TargetKind }

pub type Hour = Int where 0 <= it <= 23, "has to be a whole hour from 0 to 23"

// The offset is that of the hour ring's outer row.
pub data Meeting { hour: Hour, longitude: Longitude, offset: Offset }

// A target that rises. The disc, the key and the summary are all made from this, so they agree.
pub data Entry { number: Int, name: Text, kind: TargetKind, point: Point, height: Int, date: Day }

// Returns each target's entry, or none for one that never rises.
pub fn enter(targets: [Target], view: Projection, meeting: Meeting) -> List<Entry?> {
  claim result.size == targets.size
  claim every at, target in targets { (result[at] is not none) == view.rises(target.position) }

  // Those that rise are numbered from 1, and each has its own name, kind and place.
  claim every at, target in targets {
    if result[at] is some(entry) {
      entry.number == 1 + targets[..at].count(earlier => view.rises(earlier.position))
        and entry.name == target.name
        and entry.kind == target.kind
        and identical(entry.point, view.place(target.position))
    }
  }

  // Its height is its greatest, and its date is the division at the hour's tick when it's there.
  spec hour_mark = dials.hour_angle(F64(meeting.hour), meeting.longitude, meeting.offset)
  claim every at, target in targets {
    if result[at] is some(entry) {
      entry.height == view.greatest_height(target.position)
        and entry.date
          == calendar.rim_days()[dials.day_at(hour_mark - target.position.right_ascension)]
    }
  }

  days = calendar.rim_days()
  tick = dials.hour_angle(F64(meeting.hour), meeting.longitude, meeting.offset)
  var entries = List<Entry?>(), risen = 0
  for target in targets {
    if not view.rises(target.position) {
      entries.push(none)
      continue
    }

    risen += 1
    entries.push(Entry {
      number: risen,
      name: target.name,
      kind: target.kind,
      point: view.place(target.position),
      height: view.greatest_height(target.position),
      // A target is on the meridian when the disc has been turned by its right ascension.
      date: days[dials.day_at(tick - target.position.right_ascension)],
    })
  }

  entries
}
