// How a change to a route's times is put into words.
import unicode
import ./clock
import ./procession { Procession }
import ./suggestions { Suggestion }

// On a narrow screen, an offer keeps at least this much of its brotherhood's name, and its
// landmark's.
const min_name_width = 12

// Says who does what, as in "La Paz reaches Cuna 5 min later".
pub fn summary(offer: Suggestion) -> Text {
  "{offer.changed.brotherhood.name} {action(named_landmark(offer), offer.minutes)}"
}

// The summary and the wait that's left, for a row of this width. If it doesn't all fit, it's the
// brotherhood's name that's cut short, and then the landmark's.
pub fn headline(offer: Suggestion, width: Size) -> Text {
  effect = if offer.wait_left == 0 { "no wait" } else { "the wait falls to {offer.wait_left} min" }
  name = offer.changed.brotherhood.name
  room_for_names = width - " {action("", offer.minutes)}: {effect}".size
  room_for_landmark = room_for_names - min(unicode.display_width(name), min_name_width)
  landmark = named_landmark(offer).map(whole => shortened(whole, room_for_landmark))

  rest = " {action(landmark, offer.minutes)}: {effect}"
  shortened(name, width - unicode.display_width(rest)) + rest
}

fn action(landmark: Str?, minutes: Int) -> Text {
  amount = "{minutes.abs()} min {if minutes < 0 { "earlier" } else { "later" }}"
  if landmark is some(place) { "reaches {place} {amount}" } else { "leaves {amount}" }
}

// Where the change starts, unless that's where the route does.
fn named_landmark(offer: Suggestion) -> Str? {
  if offer.way.first() == 0 { none } else { offer.changed.stops[offer.way.first()].landmark }
}

fn shortened(name: Str, room: Int) -> Text { unicode.truncate(name, max(room, min_name_width)) }

// A line for each time that differs.
pub fn moved_times(before: Procession, after: Procession) -> List<Text> {
  var lines = List<Text>()
  for i, stop in before.stops {
    head = after.stops[i].head
    if head != stop.head {
      lines.push("{clock.label(stop.head)} → {clock.label(head)}  {stop.landmark}")
    }
  }

  lines
}
