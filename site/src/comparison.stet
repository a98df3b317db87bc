// How a re-set creature did, against the one that it was made from.
import ./collection { Specimen }

// The figure on a card, in tenths of a second or of a meter.
type Figure = home(Int) | short(Int)

// This reads the very digits that the card shows, so the two can never round differently.
fn figure_on(card: Specimen) -> Figure {
  shown = (if card.is_home() { card.seconds } else { card.meters_short }).to_fixed(1)
  tenths = shown.replace(".", "").to_int() else panic("a card shows a number")
  if card.is_home() { :home(tenths) } else { :short(tenths) }
}

pub fn compare(now: Specimen, before: Specimen) -> Text {
  (new_figure, old_figure) = (figure_on(now), figure_on(before))
  if new_figure == old_figure { return "Did just as well as before." }
  match (new_figure, old_figure) {
    (:short(left), :short(was)) => {
      way = if left < was { "nearer home" } else { "farther from home" }
      "Ended {decimal((left - was).abs())} m {way} than before."
    }
    (:home(took), :home(was)) => {
      way = if took < was { "sooner" } else { "later" }
      "Got home {decimal((took - was).abs())} seconds {way} than before."
    }
    (:home(_), :short(was)) => "Got home, where before it fell {decimal(was)} m short."
    (:short(_), :home(was)) => "Fell short, where before it got home in {decimal(was)} seconds."
  }
}

fn decimal(tenths: Int) -> Text { "{tenths / 10}.{tenths % 10}" }
