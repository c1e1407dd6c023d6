// The real snow: one shape for each feather, and a bar behind each pile.
import ./books { Books, replay }
import ./flight { Pose, perches }
import ./layout { pile_count_lift, pile_height, pile_reach, pile_x, roof_y }
import ./night { Night }
import ./record { Throw, shop_count }
import ./script { Cue, Scene }
import ./sentence

pub const feather_outline =
  "M-9 1.4 L-5.6 .4 Q-4 -2.4 -1.4 -3 L-1.8 -1 L.2 -3.4 Q5 -4.2 9 -3 Q7 -.2 4.8 .7 L1.6 -.4 "
    + "L3.2 1.4 Q1 2.1 -.4 2.1 L-3 .8 L-2 2.2 Q-4 2 -5.4 1.1 L-9 2 Z"

// `flown` is how far the scene's upcoming shovelfuls have gone, from 0 to 1.
pub view Feathers(night: Night, cue: Cue, scene: Scene, flown: F64) {
  live first_perches = perches(replay(night.record.falls, []))
  live before = perches(scene.books)
  live after = perches(scene.next_books)

  fn pose_of(feather: Int) -> Pose {
    if cue.through(:shake) < 1.0 {
      flight.falling(feather, @first_perches.size, @first_perches[feather], cue.through(:shake))
    } else if cue.chapter == :sentence {
      sentence.sticking(feather, @before.size, @before[feather].place, night.culprit, cue.progress)
    } else {
      flight.flying(feather, @before[feather], @after[feather], flown)
    }
  }

  <g class="feathers">
    for feather in 0..night.record.falls.size {
      pose = pose_of(feather)
      <path
        class={if pose.thrower is some(shop) { "flying neon-{shop}" }}
        d={feather_outline}
        transform={pose.transform()}
      />
    }
  </g>
}

pub view LyingFeathers(books: Books) {
  <g class="feathers">
    for feather, perch in perches(books) key feather {
      <path d={feather_outline} transform={flight.resting(feather, perch.place).transform()}/>
    }
  </g>
}

pub view Piles(books: Books, airborne: [Throw]) {
  live piles = books.piles_without(airborne)

  for shop in 0..shop_count {
    feathers = @piles[shop]
    if feathers == 0 { continue }
    <g class="pile" transform="translate({pile_x(shop)} {roof_y - pile_height(feathers)})">
      <rect x={-pile_reach} width={2 * pile_reach} height={pile_height(feathers)} rx="3"/>
      <text class="chart-label" y={-pile_count_lift}>"{feathers}"</text>
    </g>
  }
}
