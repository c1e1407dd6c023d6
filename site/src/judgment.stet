// The words of the appeal's ruling.
import ./captions { Caption, figure, named }
import ./depth { depth }
import ./night { Night }
import ./record { Shop }
import ./ruling { Ruling }

pub fn pronounce(night: Night, ruling: Ruling) -> Caption {
  saved = ruling.savings[night.culprit]
  culprits = "Taking {exhibit(night, night.culprit)} alone saves {figure(saved)} entries, and "
    + "leaves *{depth(night.morning.official_total() - saved)}* on the gauge."
  if ruling.is_upheld() {
    return Caption {
      title: "The verdict is upheld",
      body: "{culprits} Nobody else’s saves more. That is just as well, since the pitch doesn’t "
        + "come off.",
    }
  }

  exhibits = ruling.suspects.map(shop => exhibit(night, shop))
  saves = if exhibits.size == 1 { "saves" } else { "each save" }
  Caption {
    title: "The verdict is unsafe",
    body: "{culprits} But {exhibits.join(" and ")} {saves} "
      + "{figure(ruling.savings[ruling.suspects[0]])}, which is the most. The court regrets any "
      + "inconvenience. The pitch doesn’t come off.",
  }
}

fn exhibit(night: Night, shop: Shop) -> Text {
  "{named(night, shop)}’s {night.street[shop].tool()}"
}
