// The shops, names and grudges that a seed can draw on.

// `excuse` is what the keeper tells the inquiry, and `entry` is what their ledger calls a
// shovelful.
pub table Trade | sign: Str | entry: Str                  | excuse: Str {
  baker         | "BAKER"   | "a heavy dusting"           | "I was only folding it in. You have to turn it, or it won’t rise."
  barber        | "BARBER"  | "fresh growth on top"       | "I took a little off the top. It kept growing back."
  pawnshop      | "PAWN"    | "new snow, never used"      | "It was the sign. In any case, those were loans."
  fishmonger    | "FISH"    | "fresh in tonight"          | "They were undersized. The law says you throw them back."
  florist       | "FLORIST" | "early snowdrops"           | "I wouldn’t call it throwing. I’d call it same-night delivery."
  optician      | "SPECS"   | "snow never seen before"    | "I only asked if it was better over here, or over there."
  tailor        | "TAILOR"  | "this season’s white"       | "I took it in, and then I let it out. That is the whole job."
  locksmith     | "KEYS"    | "a forced entry by the sky" | "Making duplicates is a respectable trade."
  chemist       | "CHEMIST" | "a repeat prescription"     | "The label said to apply liberally to the affected neighbour."
  bookseller    | "BOOKS"   | "a first edition"           | "Everything I stock is on sale or return."
  undertaker    | "COFFINS" | "sudden and unexpected"     | "I was helping it over to the other side."
  psychic       | "PSYCHIC" | "just as foretold"          | "I knew they were going to, so I retaliated first."
}

// What the shop throws its snow with.
pub fn Trade.tool(self) -> Str {
  if self == :pawnshop { "sign" } else { "shovel" }
}

// What the keeper says on being found guilty.
pub table plea(trade: Trade) -> Str {
  :baker      => "Thirteen to the dozen. I have always been open about how I count."
  :barber     => "Can we agree that it looks better from the back?"
  :pawnshop   => "What would you give me for one sign, lightly used?"
  :fishmonger => "You should have seen the one that got away."
  :florist    => "The evidence was planted. Rather well, I thought."
  :optician   => "I really don’t see it myself."
  :tailor     => "I have been stitched up."
  :locksmith  => "By all means, lock me up."
  :chemist    => "Blizzards are a rare but recognised side effect."
  :bookseller => "If you must throw the book at me, I can do you a price."
  :undertaker => "I had hoped that we could bury this."
  :psychic    => "Well, this is a surprise."
}

// These three are in every street, and each one throws at the next.
pub const ring_trades: List<Trade> = [:baker, :barber, :pawnshop]

pub const street_names: List<Text> = [
  "Eiderdown Row", "Spindle Street", "Bolster Lane", "Goosegirl Parade", "Wellside Walk",
  "Cockerel Street", "Apple Tree Arcade", "Ticking Lane", "Pillowslip Passage", "Featherbed Road",
]

pub const grievances: List<Text> = [
  "a ladder that was lent and came back shorter",
  "a cat that dines at both addresses",
  "a two-star review in familiar handwriting",
  "a remark that was made about a hat",
  "the judging of a marrow",
  "a parcel that was signed for and never seen again",
  "whose turn it was to do the bins",
  "a trombone",
  "a wedding at which only one of them got cake",
]
