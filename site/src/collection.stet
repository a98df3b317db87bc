// The creatures that someone has assembled, or has had a plate for.
import json { Json }
import ./night { Night }
import ./outcome { Outcome, nearest_tenth }
import ./recipe
import ./report { Report }

// The recipe is enough to bring the whole plate back. The rest saves replaying a night for a list.
// This is the shape that browsers have stored, so read the result by `outcome`. Only the ranking
// looks at the figures themselves, since it tells apart two times that round alike.
pub data Specimen { key recipe: Text, binomial: Text, meters_short: F64, seconds: F64 }
pub Specimen is Json

pub fn Specimen.new(night: Night) -> Specimen {
  Specimen {
    recipe: recipe.write(night.skeleton),
    binomial: Report(night).name.binomial(),
    meters_short: F64(night.outcome().meters_left()),
    seconds: night.creature.seconds(),
  }
}

fn Specimen.is_twin_of(self, other: Specimen) -> Bool {
  recipe.parse(@recipe) == recipe.parse(other.recipe)
}

pub fn Specimen.outcome(self) -> Outcome {
  if @meters_short == 0.0 {
    :home(nearest_tenth(@seconds))
  } else {
    :short(nearest_tenth(@meters_short))
  }
}

pub fn Specimen.result(self) -> Text {
  match @outcome() {
    :home(seconds) => "Home in {seconds} s"
    :short(meters) => "{meters} m short"
  }
}

pub data Collection { specimens: List<Specimen> = [] }
pub Collection is Json

// It replaces every card that the creature has already. An earlier version may have written those,
// and it kept one for each order of catching.
pub fn Collection.add(edit self, specimen: Specimen) {
  claim identical(@specimens.filter(it => it.is_twin_of(specimen)), [specimen])
  claim every it in old @specimens {
    it.is_twin_of(specimen) or any kept in @specimens { identical(kept, it) }
  }

  at = @specimens.find_where(it => it.is_twin_of(specimen)) else @specimens.size
  @specimens.retain(it => not it.is_twin_of(specimen))
  @specimens.insert(at, specimen)
}

// The quickest home comes first, and those that fell short follow by how near they got.
pub fn Collection.ranked(self) -> List<Specimen> {
  @specimens.sorted_by(it => (it.meters_short.sort_key(), it.seconds.sort_key()))
}
