// The cabinet's cards, in a dialog that the title and the plate can open.
import browser
import icons { Icon }
import widgets/dialog
import ./art/plate { draw_thumbnail }
import ./cabinet
import ./collection { Specimen }
import ./game
import ./recipe
import ./skeleton { Skeleton }

// There's no button until the cabinet has something in it.
pub view CabinetButton(is_disabled: Bool = false) {
  var is_open = false

  if not cabinet.specimens.is_empty() {
    <button disabled={is_disabled} on.click={@is_open = true}>
      <Icon name={icons.library}/>"Cabinet ({cabinet.specimens.size})"
    </button>
  }
  if @is_open {
    <dialog.Dialog class="cabinet" aria-label="Cabinet of curiosities" on.close={@is_open = false}>
      <header>
        <h2>"Cabinet of curiosities"</h2>
        <button on.click={@is_open = false}>"Close"</button>
      </header>
      <ul>
        for specimen in cabinet.specimens {
          skeleton = recipe.parse(specimen.recipe) else continue
          <Card
            specimen={specimen}
            skeleton={skeleton}
            on.open={
              @is_open = false
              game.show_plate_of(skeleton)
            }
          />
        }
      </ul>
    </dialog.Dialog>
  }
}

view Card(specimen: Specimen, skeleton: Skeleton, on.open) {
  <li>
    <button class="plain" on.click={on.open()}>
      <canvas
        width="320"
        height="320"
        aria-hidden="true"
        on.mount={if element.get_context("2d") is some(pen) { draw_thumbnail(pen, skeleton) }}
      ></canvas>
      <i>{specimen.binomial}</i>
      <small class.home={specimen.outcome() is :home(_)}>{specimen.result()}</small>
    </button>
  </li>
}
