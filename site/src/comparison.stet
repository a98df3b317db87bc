// How a re-set creature did, against the one that it was made from.
import ./outcome { Outcome }

pub fn compare(now: Outcome, before: Outcome) -> Text {
  if now == before { return "Did just as well as before." }
  match (now, before) {
    (:short(left), :short(was)) => {
      way = if left < was { "nearer home" } else { "farther from home" }
      "Ended {(left - was).abs()} m {way} than before."
    }
    (:home(took), :home(was)) => {
      way = if took < was { "sooner" } else { "later" }
      "Got home {(took - was).abs()} seconds {way} than before."
    }
    (:home(_), :short(was)) => "Got home, where before it fell {was} m short."
    (:short(_), :home(was)) => "Fell short, where before it got home in {was} seconds."
  }
}
