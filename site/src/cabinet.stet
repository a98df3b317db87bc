// The cabinet of curiosities, which keeps every creature in this browser.
import storage
import ./collection { Collection, Specimen }
import ./night { Night }

live collection = storage.slot("cabinet", Collection {})
pub live specimens = @collection.value.ranked()

// `ended` is the creature's whole night.
pub fn add_card(ended: Night) {
  specimen = Specimen(ended)
  @collection.change(it => it.add(specimen))
}
