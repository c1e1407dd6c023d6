import ./night { invent }

test "each chapter takes up the night where the last one left it" {
  case = invent(each(1..=5))
  for at in 1..Chapter.all.size {
    end = Cue { chapter: Chapter.all[at - 1], progress: 1.0 }
    start = Cue { chapter: Chapter.all[at] }
    expect start.rounds_played(case) == end.rounds_played(case)
    expect start.feathers_landed(case) == end.feathers_landed(case)
    expect Cue { ..start, progress: 1.0 }.rounds_played(case) >= start.rounds_played(case)
  }
}

test "the story runs from bare roofs to the morning's books" {
  case = invent(each(1..=5))
  expect Cue {}.feathers_landed(case) == 0
  landed = Cue { chapter: :survey }.feathers_landed(case)
  last = scene_after(case.record, landed, closing_round(case, :brawl))
  expect last.books == case.morning and last.upcoming.is_empty()
}

test "a shovelful isn't counted until it lands" {
  first = Throw { round: 1, from: 0, to: 1, size: 2 }
  second = Throw { round: 2, from: 1, to: 2, size: 1 }
  scene = scene_after(Record([0, 0, 0], [first, second]), 3, 1)
  expect scene.thrown == [first] and scene.upcoming == [second]
  expect (scene.books.official_total(), scene.next_books.official_total()) == (5, 6)
}

test "a round's shovelfuls fly together, but not until the last feather is down" {
  throws: List<Throw> = [
    Throw { round: 1, from: 0, to: 1, size: 2 },
    Throw { round: 1, from: 3, to: 2, size: 1 },
    Throw { round: 2, from: 1, to: 0, size: 1 },
  ]
  fallen = Record([0, 0, 3, 3], throws)
  expect scene_after(fallen, 3, 0).upcoming.is_empty()
  scene = scene_after(fallen, 4, 0)
  expect scene.upcoming == throws[..2]
  expect scene.books.accounts.map(account => account.entered) == [2, 0, 0, 2, 0, 0, 0]
  expect scene.next_books.accounts.map(account => account.entered) == [2, 2, 1, 2, 0, 0, 0]
}
