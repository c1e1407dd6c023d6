// The words of the appeal's ruling.
import ./depth { depth }
import ./highlight { highlight, highlight_count, highlight_shop }
import ./night { Night }
import ./record { Shop }
import ./ruling { Ruling }

pub data Judgment { title: Text, body: Text }  // The body has highlights.

pub fn pronounce(night: Night, ruling: Ruling) -> Judgment {
  saved = ruling.savings[night.culprit]
  culprits =
    "Taking {exhibit(night, night.culprit)} alone saves {highlight_count(saved)} entries, and "
      + "leaves {highlight(depth(night.morning.official_total() - saved))} on the gauge."
  if ruling.is_upheld() {
    return Judgment {
      title: "The verdict is upheld",
      body: "{culprits} Nobody else’s saves more. That is just as well, since the pitch doesn’t "
        + "come off.",
    }
  }

  exhibits = ruling.suspects.map(shop => exhibit(night, shop))
  saves = if exhibits.size == 1 { "saves" } else { "each save" }
  Judgment {
    title: "The verdict is unsafe",
    body: "{culprits} But {exhibits.join(" and ")} {saves} "
      + "{highlight_count(ruling.savings[ruling.suspects[0]])}, which is the most. The court "
      + "regrets any inconvenience. The pitch doesn’t come off.",
  }
}

fn exhibit(night: Night, shop: Shop) -> Text {
  "{highlight_shop(night, shop)}’s {night.street[shop].tool()}"
}
