// The words of each chapter. Their figures are those of the books when that chapter ends.
import ./depth { depth, feathers_per_foot, feathers_per_inch, feet_and_inches }
import ./feuds { Duel }
import ./findings { Route }
import ./highlight { highlight, highlight_count, highlight_shop }
import ./night { Night }
import ./record { Shop }
import ./retrial { retry }
import ./script { Chapter, Scene, closing_round, scene_after }
import ./sums { Savings }
import ./words { capitalized, spelled, times }

pub data Caption {
  title: Text,
  body: Text,             // This has highlights.
  witness: Shop? = none,  // The shop that's quoted under it.
}

pub fn caption(night: Night, chapter: Chapter) -> Caption {
  scene = scene_after(night.record, night.record.falls.size, closing_round(night, chapter))
  match chapter {
    :opening => opening(night)
    :shake => shake(night, scene)
    :survey => survey(scene)
    :baker => baker(night, scene)
    :barber => barber(night, scene)
    :pawnshop => pawnshop(night, scene)
    :ring => ring(scene)
    :first_duel => duel(night, scene, night.feuds.duels[0], "The noise wakes the neighbours")
    :second_duel => duel(night, scene, night.feuds.duels[1], "Another old wound reopens")
    :brawl => brawl(night, scene)
    :morning => morning(night, scene)
    :audit => audit(scene)
    :verdict => verdict(night, scene)
    :sentence => sentence(night, scene)
  }
}

fn reported_snow(night: Night) -> Text {
  "{spelled(night.morning.official_total() / feathers_per_foot)} feet of snow"
}

fn opening(night: Night) -> Caption {
  Caption {
    title: "The Blizzard Inquiry",
    body: "The town reports {highlight(reported_snow(night))} on {night.street_name}. Mother "
      + "Holle insists that she shook her quilt {highlight("only once")}. The odd thing is that "
      + "nobody is lying.",
  }
}

fn shake(night: Night, scene: Scene) -> Caption {
  Caption {
    title: "One shake",
    body: "When Mother Holle makes her bed, it snows. Tonight "
      + "{highlight_count(scene.books.real_total())} feathers work loose and drift down through "
      + "the drizzle onto {night.street_name}. Keep an eye on that number. There will not be any "
      + "more.",
  }
}

fn survey(scene: Scene) -> Caption {
  piles = scene.books.accounts.map(account => account.pile.size).sorted()
  Caption {
    title: "A modest fall",
    body: "Each roof has between {highlight_count(piles[0])} and "
      + "{highlight_count(piles[piles.size - 1])}. By law, a shop enters every feather that lands "
      + "on it in a ledger, whose total is under its door. The town hall adds those up, at "
      + "{feathers_per_inch} feathers to the inch, and gets "
      + "{highlight(depth(scene.books.official_total()))}. This is the last time that it will be "
      + "right.",
  }
}

fn baker(night: Night, scene: Scene) -> Caption {
  throw = scene.thrown[0]
  Caption {
    title: "The baker has a shovel",
    body: "He sends {highlight_count(throw.size)} of his feathers over to "
      + "{highlight_shop(night, throw.to)}, who sees them come out of the sky and enters them as "
      + "fresh snow. Nobody crosses anything out. The official total is now "
      + "{highlight_count(scene.books.official_total())}.",
    witness: throw.from,
  }
}

fn barber(night: Night, scene: Scene) -> Caption {
  throw = scene.thrown[1]
  Caption {
    title: "So has the barber",
    body: "He blots his ledger, climbs to the roof and flings {highlight_count(throw.size)} "
      + "feathers at {highlight_shop(night, throw.to)}, which never asks where anything came "
      + "from. That makes {highlight_count(scene.books.official_total())}.",
    witness: throw.from,
  }
}

fn pawnshop(night: Night, scene: Scene) -> Caption {
  throw = scene.thrown[2]
  Caption {
    title: "The pawnshop has a loose sign",
    body: "It creaks, and tips the lot, {highlight_count(throw.size)} feathers in all, back over "
      + "{highlight_shop(night, throw.to)}. He does not recognise them. Shocking weather, he "
      + "thinks, and brings the total to {highlight_count(scene.books.official_total())}.",
    witness: throw.from,
  }
}

fn ring(scene: Scene) -> Caption {
  Caption {
    title: "And round it goes",
    body: "Each arc is a route, in its thrower’s colour, and it thickens with every feather that "
      + "it carries. After {highlight_count(scene.thrown.size)} shovelfuls, the gauge on the town "
      + "hall reads {highlight(depth(scene.books.official_total()))}. Mother Holle has gone to "
      + "sleep.",
  }
}

fn duel(night: Night, scene: Scene, feud: Duel, title: Str) -> Caption {
  (one, other) = feud.shops
  exchanged = scene.thrown.filter(throw => throw.from == one or throw.from == other)
  Caption {
    title,
    body: "{capitalized(highlight_shop(night, one))} and {highlight_shop(night, other)} fell out "
      + "years ago over {feud.grievance}. They reopen talks with "
      + "{highlight_count(exchanged.size)} shovelfuls, which add "
      + "{highlight_count(exchanged.sum(throw => throw.size))} feathers to the record and none to "
      + "the street.",
    witness: exchanged[0].from,
  }
}

fn brawl(night: Night, scene: Scene) -> Caption {
  shovelfuls = scene.thrown.count(throw => throw.round >= night.feuds.brawl_round)
  Caption {
    title: "Blizzard conditions",
    body: "Somebody misses, and after that it is everyone’s business. Another "
      + "{highlight_count(shovelfuls)} shovelfuls fly. At "
      + "{highlight(depth(scene.books.official_total()))} the mayor, who has not looked out of "
      + "the window, declares an emergency and orders everyone indoors. The storm stops at once.",
  }
}

fn morning(night: Night, scene: Scene) -> Caption {
  routes = findings.routes(scene.thrown)
  Caption {
    title: "The weather map",
    body: "Here is the whole storm: {highlight_count(scene.thrown.size)} shovelfuls along "
      + "{highlight_count(routes.size)} routes. "
      + "{prevailing_winds(night, findings.busiest(routes))} The street only ever had "
      + "{highlight_count(scene.books.real_total())}.",
  }
}

fn prevailing_winds(night: Night, busiest: [Route]) -> Text {
  winds = busiest.map(
    route => "from {highlight_shop(night, route.from)} to {highlight_shop(night, route.to)}"
  )
  load = highlight_count(busiest[0].feathers)
  if winds.size == 1 {
    "The prevailing wind blew {winds[0]}, and carried {load} feathers."
  } else {
    "The prevailing winds blew {winds.join(" and ")}, and carried {load} feathers each."
  }
}

fn audit(scene: Scene) -> Caption {
  (official, real) = (scene.books.official_total(), scene.books.real_total())
  recounts = scene.books.recounts()
  Caption {
    title: "We take the gauge apart",
    body: "It holds {highlight_count(official)} entries. Hand each shop back the ones that its "
      + "own throwing caused, and {highlight_count(recounts)} of them go. That leaves "
      + "{highlight_count(real)}, or one shake of one quilt. Entries unexplained: "
      + "{highlight_count(official - recounts - real)}.",
  }
}

fn verdict(night: Night, scene: Scene) -> Caption {
  // The appeal shows these same recounts as its first saving, when just the culprit's shovel is
  // taken. Their depth there can be an inch more than `depth` would give their count, so the
  // verdict runs that retrial too, and the two always agree.
  thrown = Savings(retry(night.record, [night.culprit])).confiscated
  shovelfuls = scene.thrown.count(throw => throw.from == night.culprit)
  Caption {
    title: "It was {night.name(night.culprit)}",
    body: "Nobody comes out of this well. But {highlight_shop(night, night.culprit)} let fly "
      + "{highlight(times(shovelfuls))} and caused {highlight_count(thrown.count)} recounts, more "
      + "than anyone else. That is {highlight(feet_and_inches(thrown.inches))} of snow. Mother "
      + "Holle, a professional, managed {highlight(depth(scene.books.real_total()))}.",
    witness: night.culprit,
  }
}

fn sentence(night: Night, scene: Scene) -> Caption {
  Caption {
    title: "Pitch and feathers",
    body: "Mother Holle is cleared, and asks if she might pass sentence herself. She has kept a "
      + "kettle of pitch from an earlier case. All {highlight_count(scene.books.real_total())} "
      + "feathers stick to {highlight_shop(night, night.culprit)}, and for once nobody writes "
      + "them down.",
  }
}
