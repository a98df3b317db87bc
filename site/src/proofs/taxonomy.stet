part of taxonomy

// The same bones on the same joints are one creature, in whatever order they were caught.
pub proof fn name_ignores_catching_order(a: Skeleton, b: Skeleton, movement: Movement) {
  require is_permutation(a.attachments, b.attachments)
  claim trunk_of(a) == trunk_of(b)
  claim name_of(a, movement) == name_of(b, movement)

  limbs_ignore_order(a, b)
  prove every bone: Bone { load_in(a.attachments, bone) == load_in(b.attachments, bone) } by {
    loads_ignore_order(a, b, bone)
  }

  prove trunk_of(a) == trunk_of(b)
  prove every joint: Joint { misfit_at(a, joint) == misfit_at(b, joint) }
  prove headgear_of(a) == headgear_of(b)
  prove build_of(a) == build_of(b)
}
