// The chapters of the story, and the part of the night that each one plays. What's on the stage
// depends only on the reader's place, so scrolling backward unthrows every shovelful.
import ./books { Books, feathers_match, ledgers_match, replay }
import ./night { Night }
import ./record {
  Record, Shop, Throw, next_round_comes_next, nobody_throws_and_catches, thrown_at, thrown_by,
}

// `length` is how far the reader scrolls through it, in percent of the window's height.
pub table Chapter | length: Int {
  opening         | 100
  shake           | 220
  survey          | 90
  baker           | 130
  barber          | 120
  pawnshop        | 120
  ring            | 220
  first_duel      | 190
  second_duel     | 190
  brawl           | 380
  morning         | 110
  audit           | 200
  verdict         | 110
  sentence        | 240
}

// The reader's place. `progress` runs from 0 to 1 through the chapter.
pub data Cue { chapter: Chapter = :opening, progress: F64 = 0.0 }

// How much of a chapter has been played, from 0 to 1.
pub fn Cue.through(self, chapter: Chapter) -> F64 {
  if chapter == @chapter { @progress } else if Int(chapter) < Int(@chapter) { 1.0 } else { 0.0 }
}

// How far `progress` is from `start` to `end`, from 0 to 1.
pub fn phase(progress: F64, start: F64, end: F64) -> F64 {
  ((progress - start) / (end - start)).clamp(0.0, 1.0)
}

// The last round that has been played when this chapter ends.
pub fn closing_round(night: Night, chapter: Chapter) -> Int {
  match chapter {
    :opening | :shake | :survey => 0
    :baker => 1
    :barber => 2
    :pawnshop => 3
    :ring => night.feuds.duels[0].first_round - 1
    :first_duel => night.feuds.duels[1].first_round - 1
    :second_duel => night.feuds.brawl_round - 1
    :brawl | :morning | :audit | :verdict | :sentence => night.last_round()
  }
}

// At 2.5, two rounds have landed and the third is halfway there.
pub fn Cue.rounds_played(self, night: Night) -> F64 {
  previous = Chapter.all.get(Int(@chapter) - 1) else return 0.0
  start = F64(closing_round(night, previous))
  start + (F64(closing_round(night, @chapter)) - start) * @progress
}

// Feathers land one after another, from this point in the shake until its end.
pub const first_landing = 0.5

pub fn Cue.feathers_landed(self, night: Night) -> Int {
  (phase(@through(:shake), first_landing, 1.0) * F64(night.record.falls.size)).floor()
    .to_int_clamped()
}

// How far dawn has come, from 0 to 1. The sky starts to pale during the last few shovelfuls.
pub fn Cue.daylight(self) -> F64 {
  (phase(@through(:brawl), 0.85, 1.0) + phase(@through(:morning), 0.0, 0.25)) / 2.0
}

// The night between two rounds.
pub data Scene {
  thrown: List<Throw>,
  upcoming: List<Throw>,  // The next round's shovelfuls.
  books: Books,
  next_books: Books,  // The books once those have landed.
}

pub fn scene_after(record: Record, landed: Int, rounds: Int) -> Scene {
  claim result.thrown == record.throws.filter(throw => throw.round <= rounds)
  claim result.books.real_total() == landed and result.next_books.real_total() == landed
  claim result.books.recounts() == result.thrown.sum(throw => throw.size)

  // Just the next round's shovelfuls are about to fly, and none while feathers are still falling.
  claim if landed == record.falls.size {
    result.upcoming == record.throws.filter(throw => throw.round == rounds + 1)
  } else {
    result.upcoming.is_empty()
  }

  // They're all on their roofs already, so no pile goes below nothing when they leave together.
  claim every shop: Shop {
    thrown_by(shop, result.upcoming) <= result.books.accounts[shop].pile.size
  }

  // Once they land, just what the next scene starts from has been thrown, in the same order.
  claim if landed == record.falls.size {
    result.thrown + result.upcoming == record.throws.filter(throw => throw.round <= rounds + 1)
  }

  // Each ledger, pile and trail has all that has landed, and nothing that's still in the air.
  claim ledgers_match(result.books, record.falls[..landed], result.thrown)
  claim feathers_match(result.books, record.falls[..landed], result.thrown)
  claim ledgers_match(result.next_books, record.falls[..landed], result.thrown + result.upcoming)
  claim feathers_match(result.next_books, record.falls[..landed], result.thrown + result.upcoming)

  falls = record.falls[..landed]
  thrown = record.throws.filter(throw => throw.round <= rounds)
  upcoming = if landed < record.falls.size {
    List<Throw>()
  } else {
    record.throws.filter(throw => throw.round == rounds + 1)
  }

  proof next_round_comes_next(record.throws, rounds)
  prove every shop: Shop {
    thrown_by(shop, upcoming) == 0 or thrown_at(shop, upcoming) == 0
  } by {
    nobody_throws_and_catches(record.throws, rounds + 1, shop)
  }

  Scene {
    thrown,
    upcoming,
    books: replay(falls, thrown),
    next_books: replay(falls, thrown + upcoming),
  }
}
