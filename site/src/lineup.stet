// Every feather in the street, lined up by how often it was counted.
import widgets/tooltips
import ./books { Books }
import ./findings
import ./snow { feather_outline }
import ./words { times }

pub view Lineup(books: Books, chosen: Int, on.pick: Int) {
  live ranked = findings.by_times_counted(books)

  <fieldset class="lineup choice-group">
    <legend>
      "Pick from all {@ranked.size}. The most counted come first, and each has the colour of the roof it fell on."
    </legend>
    <div class="suspects own-colours">
      for rank, feather in @ranked key feather {
        trail = books.trails[feather]
        name = "Feather {feather + 1}, counted {times(trail.size)}"
        <label class="neon-{trail[0].shop}">
          if rank == 0 or books.trails[@ranked[rank - 1]].size != trail.size {
            <b>"{trail.size}×"</b>
          }
          <svg viewBox="-8 -8 16 16" aria-hidden="true">
            <path d={feather_outline} transform="rotate(-35)"/>
          </svg>
          <input
            type="radio"
            name="feather"
            aria-label={name}
            data-tip={name}
            checked={feather == chosen}
            on.change={on.pick(feather)}
          />
        </label>
      }
    </div>
  </fieldset>
  <tooltips.Tooltips/>
}
