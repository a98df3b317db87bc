// The first screen.
import ./address
import ./cabinet_dialog { CabinetButton }
import ./game

pub view Title() {
  <header class="title">
    <h1>"Some Assembly Required"</h1>
    <p>"A skeleton has fallen down the crypt stairs, and it has to be home by dawn."</p>
  </header>
  <div class="crawl"></div>
  <footer>
    if address.visitor is some(skeleton) {
      <p>"Someone has sent you a skeleton of their own making."</p>
      <div class="controls">
        <button class="primary" autofocus on.click={game.watch(skeleton)}>"Watch it go"</button>
        <button on.click={game.fall_downstairs()}>"Assemble your own"</button>
      </div>
    } else {
      if address.is_link_broken {
        <p role="alert">"The skeleton in that link doesn’t hold together."</p>
      }
      <p>
        "Press Space or tap to stick the nearest bone on the "
        <em>"glowing joint"</em>
        ". Any bone will do."
      </p>
      <div class="controls">
        <button class="primary" autofocus on.click={game.fall_downstairs()}>
          "Fall down the stairs"
        </button>
        <CabinetButton/>
      </div>
    }
  </footer>
}
