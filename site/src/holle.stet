// Mother Holle on her cloud.
import math { pi }
import ./layout { Point, blend, eased }
import ./record { Shop }
import ./script { Cue, phase }
import ./sentence { pouring_place }

const quilt_columns = 6
const quilt_rows = 4

const centre_stage = Point { x: 430.0, y: 170.0 }
const backstage = Point { x: 130.0, y: 100.0 }

// She shakes the quilt exactly once, sleeps through the whole affair, and comes back to pass
// sentence.
pub view MotherHolle(cue: Cue, culprit: Shop) {
  live swing = phase(cue.through(:shake), 0.0, 0.26)
  live retired = eased(cue.through(:survey))
  live returned = eased(phase(cue.through(:sentence), 0.0, 0.13))
  live place = blend(blend(centre_stage, backstage, @retired), pouring_place(culprit), @returned)

  <g
    class="holle"
    transform="translate({@place.text()}) scale({(1.25 - 0.5 * @retired + 0.25 * @returned).to_fixed(3)})"
  >
    if cue.chapter == :opening {
      <text x="82" y="-66">"“Once. I shook it once.”"</text>
    } else if @retired == 1.0 and cue.through(:brawl) < 1.0 {
      <text x="62" y="-62" transform="rotate(-12)">"z z Z"</text>
    }
    <circle class="moon" cy="-48" r="72"/>
    <Portrait/>
    <path
      class="cloud"
      d="M-128 38 a21 21 0 0 1 4 -41 a27 27 0 0 1 46 -14 a28 28 0 0 1 42 10 h72 a30 30 0 0 1 50 -10 a25 25 0 0 1 40 16 a20 20 0 0 1 4 39 Z"
    />
    for row in 0..quilt_rows {
      for column in 0..quilt_columns {
        <path class="patch patch-{(column + row * 2) % 4}" d={patch(column, row, @swing)}/>
      }
    }
    for side in [0, quilt_columns] {
      hand = stitch(side, 0, @swing)
      <path class="arm" d="M{hand.x * 0.4} -30 Q{hand.x} -28 {hand.text()}"/>
      <circle class="skin" r="6.5" transform="translate({hand.text()})"/>
    }
  </g>
}

// A corner of the patchwork. The wave starts at her hands, and grows as it runs down to the hem.
fn stitch(column: Int, row: Int, swing: F64) -> Point {
  across = F64(column) / F64(quilt_columns)
  down = F64(row) / F64(quilt_rows)
  wave = (phase(swing, 0.35 * down, 0.65 + 0.35 * down) * pi).sin()
  Point {
    x: (across - 0.5) * (112.0 + down * (16.0 + 70.0 * wave)),
    y: down * (74.0 + 3.0 * (across * 14.0).sin())
      + 7.0 * (across * pi).sin()
      - 6.0
      - wave * (20.0 + 36.0 * down),
  }
}

fn patch(column: Int, row: Int, swing: F64) -> Text {
  corners = [(column, row), (column + 1, row), (column + 1, row + 1), (column, row + 1)]
  "M{corners.map(corner => stitch(corner.0, corner.1, swing).text()).join(" L")} Z"
}

view Portrait() {
  <path class="dress" d="M-36 0 Q-34 -42 0 -44 Q34 -42 36 0 Z"/>
  <path class="hair" d="M-17 -40 L0 -22 L17 -40 Z"/>
  <circle class="hair" cy="-92" r="11"/>
  <circle class="hair" cy="-64" r="25"/>
  <path class="skin" d="M-20 -62 Q-6 -66 0 -77 Q6 -66 20 -62 A20 22 0 1 1 -20 -62 Z"/>
  <circle class="cheek" cx="-13" cy="-49" r="4"/>
  <circle class="cheek" cx="13" cy="-49" r="4"/>
  <g class="features">
    <circle cx="-8.5" cy="-58" r="6"/>
    <circle cx="8.5" cy="-58" r="6"/>
    <path d="M-2.5 -59 h5 M-8.5 -58 v1.5 M8.5 -58 v1.5 M-5 -46 q5 4 10 0"/>
  </g>
}
