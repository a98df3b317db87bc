import ./specimens { finished, homecomer, jumble, link_for, near_miss, recaught }

fn card(link: Str, meters_short: F64 = 9.0) -> Specimen {
  Specimen { recipe: link, binomial: "Homo repens", meters_short, seconds: 45.0 }
}

// Each old card is for one of four creatures, in some order of catching.
test "a new card takes the place of all its twins, and of no other" (saved: List<(u8, u8)>) {
  cards = saved.map(((creature, order)) => card(link_for(recaught(jumble(creature % 4, 6), order))))
  fresh = card(recipe.write(jumble(0, 6)), meters_short: 1.0)
  var expected = List<Specimen>()
  for at, (creature, _) in saved {
    if creature % 4 != 0 {
      expected.push(cards[at])
    } else if not expected.has(fresh) {
      expected.push(fresh)
    }
  }

  if not expected.has(fresh) { expected.push(fresh) }
  var collection = Collection { specimens: cards }
  collection.add(fresh)
  expect collection.specimens == expected
}

test "a mirror image, a swap of joints and a card that can't be read are all kept" {
  others = [card("right_arm.neck-jaw.crown"), card("jaw.neck-left_arm.crown"), card("wing.neck")]
  var collection = Collection { specimens: others }
  collection.add(card("left_arm.neck-jaw.crown"))
  expect collection.specimens == others[..] + [card("left_arm.neck-jaw.crown")]
}

test "a card has its night's outcome, and is stored as earlier versions stored it" {
  (skeleton, meters_short) = each((homecomer(), 0.0), (near_miss(), 5.5))
  night = finished(skeleton)
  made = Specimen(night)
  expect made.outcome() == night.outcome()
  expect made.meters_short == meters_short and made.seconds == night.creature.seconds()
}
