// The shopkeepers, who stand on their roofs with their shovels.
import math { pi }
import ./cast { Trade }
import ./layout { roof_y, shop_x }
import ./record { Shop, Throw }
import ./script { phase }

pub table hat(trade: Trade) -> Str {
  :baker                                => "M-6 -42 v-6 a5 5 0 1 1 2 -8 a5 5 0 0 1 8 0 a5 5 0 1 1 2 8 v6 Z"
  :undertaker or :pawnshop              => "M-11 -41 v-2 h5 v-14 h12 v14 h5 v2 Z"
  :barber or :florist or :fishmonger    => "M-12 -41 v-2 h5 v-6 h14 v6 h5 v2 Z"
  :tailor or :optician or :chemist      => "M-10 -41 v-2 h3 a7 8 0 0 1 14 0 h3 v2 Z"
  :locksmith or :bookseller or :psychic => "M7 -41 Q4 -60 -16 -48 Q-8 -49 -7 -41 Z"
}

// How far a shop is into its swing, from 0 to 1 and back. It's negative for a throw to the left.
pub fn swing(shop: Shop, airborne: [Throw], flown: F64) -> F64 {
  throw = airborne.first_where(other => other.from == shop) else return 0.0
  (phase(flown, 0.0, 0.7) * pi).sin() * F64(throw.to - throw.from).sign()
}

// The pawnshop's keeper has no shovel, since its sign does the throwing.
pub view Keeper(shop: Shop, trade: Trade, lean: F64, is_disarmed: Bool) {
  <g
    class="keeper neon-{shop}"
    transform="translate({shop_x(shop) - 43.0} {roof_y}) rotate({(12.0 * lean).to_fixed(1)})"
  >
    <path class="coat" d="M-6 0 v-8 h-4 Q-10 -30 0 -31 Q10 -30 10 -8 h-4 v8 h-4 v-8 h-4 v8 Z"/>
    <circle class="face" cy="-37" r="7"/>
    <path class="eyes" d="M0 -38 v1 M4 -38 v1"/>
    <path class="coat" d={hat(trade)}/>
    if trade != :pawnshop and not is_disarmed {
      <path
        class="shovel"
        d="M-8 0 H18 V-4 H27 Q32 0 27 4 H18 V0"
        transform="translate(2 -19) rotate({(30.0 - 115.0 * lean.abs()).to_fixed(1)})"
      />
    }
  </g>
}
