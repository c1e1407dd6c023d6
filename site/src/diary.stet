// One feather's night, in words.
import ./books { Arrival }
import ./night { Night }
import ./words { clock_time, spelled, times }

const verbs: List<Text> = ["Shovelled", "Flung", "Lobbed", "Hurled", "Heaved", "Dumped", "Slung"]

pub data Entry { time: Text, text: Text }

pub fn entries(night: Night, trail: [Arrival]) -> List<Entry> {
  List.filled_by(trail.size, at => Entry {
    time: clock_time(trail[at].round),
    text: arrival(night, trail, at),
  })
}

fn arrival(night: Night, trail: [Arrival], at: Int) -> Text {
  host = trail[at].shop
  if at == 0 {
    return "Falls from the quilt onto {night.name(host)}, and is counted. Fair enough."
  }

  thrower = trail[at - 1].shop
  launch = if night.street[thrower] == :pawnshop {
    "Tipped by the pawnshop’s sign"
  } else {
    "{verbs[trail[at].round % verbs.size]} by {night.name(thrower)}"
  }

  earlier_visits = trail[..at].count(stop => stop.shop == host)
  welcome = match earlier_visits {
    0 => "Entered as “{night.street[host].entry}”."
    1 => "Not recognised."
    else => "Has been here {times(earlier_visits)} before."
  }

  "{launch} onto {night.name(host)}. {welcome}"
}

pub fn summary(night: Night, trail: [Arrival]) -> Text {
  (first, last) = (trail[0].shop, trail[trail.size - 1].shop)
  if trail.size == 1 {
    return "It lay on {night.name(first)}’s roof all night, and saw nothing."
  }

  roofs = Set.of(trail.map(stop => stop.shop)).size
  ending = if first == last { "back where it started" } else { "on {night.name(last)}’s" }
  "It was thrown {times(trail.size - 1)}, saw {spelled(roofs)} roofs, and ended up {ending}."
}
