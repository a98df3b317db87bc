// The last screen, which has the plate and what can be done with it.
import browser
import icons { Icon }
import widgets/toasts
import ./address
import ./art/plate { draw_plate }
import ./cabinet_dialog { CabinetButton }
import ./comparison { compare }
import ./game
import ./outing { Outing }
import ./report { Report }
import ./skeleton { Skeleton }

pub view PlateScreen(outing: Outing) {
  live report = Report(outing.night)

  night = outing.night

  <div class="plate-screen" tabindex="-1" autofocus={game.is_fading_in}>
    <canvas
      id="plate"
      width="1800"
      height="2400"
      role="img"
      aria-label={describe(night.skeleton)}
      on.mount={if element.get_context("2d") is some(pen) { draw_plate(pen, night) }}
    ></canvas>
    <section aria-label="Your creature">
      <hgroup>
        <h1>{@report.name.binomial()}</h1>
        <p>{@report.name.common}</p>
      </hgroup>
      <p class="outcome">{@report.outcome}</p>
      if outing.ghost is some(ghost) {
        <p class="comparison">{compare(night.outcome(), ghost.outcome)}</p>
      }
      <p class="evidence">"{@report.build} {@report.habit}"</p>
      <button class="primary" disabled={game.is_fading_in} on.click={game.fall_downstairs()}>
        "Fall down the stairs again"
      </button>
      <div class="actions">
        if not night.skeleton.attachments.is_empty() {
          <button class="across" disabled={game.is_fading_in} on.click={game.open_table()}>
            <Icon name={icons.bone}/>"Re-set its bones"
          </button>
        }
        if outing.ghost is some(ghost) {
          <button
            class="across"
            disabled={game.is_fading_in}
            on.click={game.show_plate_of(ghost.night.skeleton)}
          >
            <Icon name={icons.ghost}/>"Back to the old one"
          </button>
        }
        <button disabled={game.is_fading_in} on.click={game.watch_again()}>
          <Icon name={icons.rotate_ccw}/>"Watch again"
        </button>
        <button disabled={game.is_fading_in} on.click={await save_plate(@report.name.binomial())}>
          <Icon name={icons.download}/>"Save plate"
        </button>
        <button disabled={game.is_fading_in} on.click={await copy_link(night.skeleton)}>
          <Icon name={icons.link}/>"Copy link"
        </button>
        <CabinetButton is_disabled={game.is_fading_in}/>
      </div>
    </section>
  </div>
}

fn describe(skeleton: Skeleton) -> Text {
  labels = skeleton.attachments.map(
    it => " The {it.bone.label} {it.bone.kind.verb} on the {it.joint.label}."
  )
  "An anatomical plate.{labels.join("")}"
}

fn save_plate(name: Text) {
  canvas = document.element("canvas#plate")
  if await canvas.blob("image/png") is some(picture) {
    Files.download(File([picture], "{name}.png", type: "image/png"))
  } else {
    toasts.show("This browser wouldn’t save the plate.", kind: :error)
  }
}

fn copy_link(skeleton: Skeleton) {
  if await Clipboard.write(address.link_to(skeleton)) {
    toasts.show("Copied. Whoever opens the link can watch this creature.")
  } else {
    toasts.show("This browser wouldn’t copy the link.", kind: :error)
  }
}
