// The running sum above the picture.
import ./books { Books }
import ./depth { depth }

// `feathers` is how many the quilt let go, including any that haven't landed.
pub view Tally(books: Books, feathers: Int, shovelfuls: Int) {
  live falling = feathers - books.real_total()

  <dl class="tally">
    <div class="real">
      <dt>"Real feathers"</dt>
      <Amount feathers={feathers}/>
      <dd>"from one shake"</dd>
    </div>
    if @falling > 0 {
      <div class="gap minus">
        <dt>"Yet to land"</dt>
        <Amount feathers={@falling}/>
        <dd>"in no ledger"</dd>
      </div>
    } else {
      <div class="gap">
        <dt>"Counted again"</dt>
        <Amount feathers={books.recounts()}/>
        <dd>"in {shovelfuls.with_noun("shovelful", "shovelfuls")}"</dd>
      </div>
    }
    <div class="official">
      <dt>"Official total"</dt>
      <Amount feathers={books.official_total()}/>
    </div>
  </dl>
}

view Amount(feathers: Int) {
  <dd class="amount">{feathers.with_commas()}</dd>
  <dd class="depth">{depth(feathers)}</dd>
}
