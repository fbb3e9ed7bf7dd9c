// Each offer is an account and its place in line.
fn orphan(bytes: PhotoSize, offers: [(Int, Int)]) -> Orphan {
  Orphan { id: 0, bytes, offers: offers.map(((account, place)) => Offer { account, place }) }
}

fn holders(photos: [Orphan], rooms: [(Int, ByteCount)]) -> List<Int?> {
  choose_holders(photos, Map.of_pairs(rooms)).map(decision => decision.holder)
}

test "the earliest with room is chosen, in whatever order the offers come" {
  photo = orphan(5, [(1, 30), (2, 10), (3, 20)])
  expect holders([photo], [(1, 9), (2, 9), (3, 9)]) == [some(2)]
  expect holders([photo], [(1, 9), (2, 4), (3, 5)]) == [some(3)]
  expect holders([photo], [(1, 0), (2, 4), (3, 4)]) == [none]
}

test "room is used up photo by photo, and a large photo doesn't block a smaller one" {
  photos = [orphan(6, [(1, 1)]), orphan(6, [(1, 2)]), orphan(4, [(1, 3)]), orphan(1, [(1, 4)])]
  expect holders(photos, [(1, 10)]) == [some(1), none, some(1), none]
}

test "a photo with no offers has no holder" {
  expect holders([], []).is_empty()
  expect holders([orphan(1, [])], [(1, 10)]) == [none]
}

test "a holder passes on just enough, and a photo that stays frees nothing" {
  decisions = choose_holders(
    [orphan(6, []), orphan(4, [(1, 1)]), orphan(3, [(1, 2)])],
    Map.of_pairs([(1, 10)]),
  )
  expect [0, 1, 4, 5, 8].map(excess => just_enough(decisions, excess))
    == [(0, 0), (2, 4), (2, 4), (3, 7), (3, 7)]
}
