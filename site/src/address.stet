// The page's address, in which a link can bring someone else's skeleton.
import browser
import router
import ./recipe
import ./skeleton { Skeleton }

live linked_recipe = router.query("skeleton")
pub live visitor = recipe.parse(@linked_recipe else "")
pub live is_link_broken = @linked_recipe is not none and @visitor is none

pub fn link_to(skeleton: Skeleton) -> Text {
  "{window.location.origin}/?skeleton={recipe.write(skeleton)}"
}

pub fn drop_link() {
  if @linked_recipe is not none { router.replace("/") }
}

pub fn drop_link_unless_to(skeleton: Skeleton) {
  if @visitor != skeleton { drop_link() }
}
