// The running sum above the picture.
import ./amount { Amount }
import ./books { Books }
import ./sums { Sum }

// `feathers` is how many the quilt let go, including any that haven't landed.
pub view Tally(books: Books, feathers: Int, shovelfuls: Int) {
  live sum = Sum(feathers, books.official_total())

  <dl class="tally">
    <div class="real">
      <dt>"Real feathers"</dt>
      <Amount snow={@sum.real}/>
      <dd>"from one shake"</dd>
    </div>
    if @sum.is_falling() {
      <div class="gap minus">
        <dt>"Yet to land"</dt>
        <Amount snow={@sum.gap}/>
        <dd>"in no ledger"</dd>
      </div>
    } else {
      <div class="gap">
        <dt>"Counted again"</dt>
        <Amount snow={@sum.gap}/>
        <dd>"in {shovelfuls.with_noun("shovelful", "shovelfuls")}"</dd>
      </div>
    }
    <div class="official">
      <dt>"Official total"</dt>
      <Amount snow={@sum.official}/>
    </div>
  </dl>
}
