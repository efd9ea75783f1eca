// How a newcomer picks someone to follow, and when they think better of it. Nothing here is given
// more of a guide than a Glimpse, so nothing here can know where a guide is going.
import ../town/compass { Angle, Heading, angle_between }

// The distance that someone covers in a tick, in hundredths of the town's unit.
pub type Pace = Int where 0 <= it <= 400

// All that one person can see of another.
pub data Glimpse { pace: Pace, heading: Heading }

// Anyone who walks this fast looks sure of the way.
pub const brisk: Pace = 170

// A heading looks about right if it's this close to the newcomer's own bearing.
pub const about_right: Angle = 65

// A follower leaves their guide once they have more doubt than this.
pub const most_doubt = 55

pub type Doubt = Int where 0 <= it <= most_doubt

fn looks_promising(glimpse: Glimpse, bearing: Heading) -> Bool {
  glimpse.pace >= brisk and angle_between(glimpse.heading, bearing) <= about_right
}

fn appeal(glimpse: Glimpse, bearing: Heading) -> Int {
  glimpse.pace - angle_between(glimpse.heading, bearing)
}

// Picks the most appealing of those who look promising, and returns their place in the list.
pub fn pick(glimpses: [Glimpse], bearing: Heading) -> Size? {
  claim (result is none) == not glimpses.any(glimpse => looks_promising(glimpse, bearing))
  claim if result is some(chosen) {
    chosen < glimpses.size
      and glimpses[chosen].pace >= brisk
      and angle_between(glimpses[chosen].heading, bearing) <= about_right
      and every other in glimpses {
        not looks_promising(other, bearing)
          or appeal(other, bearing) <= appeal(glimpses[chosen], bearing)
      }
  }

  var best: Size? = none
  for index, glimpse in glimpses {
    if not looks_promising(glimpse, bearing) { continue }
    if best is some(rival) and appeal(glimpses[rival], bearing) >= appeal(glimpse, bearing) {
      continue
    }

    best = index
  }

  best
}

// A follower's doubt after seeing which lane their guide has turned into, or none if they abandon
// the guide. Lanes are crooked, so one odd turn is forgiven, but doubt builds up over several.
pub fn reconsider(guide: Glimpse, bearing: Heading, doubt: Doubt) -> Doubt? {
  spec off_course = angle_between(guide.heading, bearing)
  claim if looks_promising(guide, bearing) { result == 0 }
  claim if guide.pace < brisk or off_course > 120 { result is none }

  // A brisk guide is only abandoned when this turn would take doubt past its limit.
  claim if guide.pace >= brisk and off_course > about_right {
    if result is some(grown) {
      grown == doubt + off_course - about_right
    } else {
      doubt + off_course - about_right > most_doubt
    }
  }

  // Doubt grows at each wrong turn and has a limit, so nobody is led astray forever.
  claim if off_course > about_right and result is some(grown) { grown > doubt }

  if guide.pace < brisk { return none }
  excess = angle_between(guide.heading, bearing) - about_right
  if excess <= 0 { 0 } else { Doubt.of(doubt + excess) }
}
