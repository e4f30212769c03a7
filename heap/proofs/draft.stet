// The terms that a draft's claims use.

part of draft

spec fn Link.has_root(self, index: u32) -> Bool { self is :ordinary(root) and root.index == index }

spec fn Link.has_watch(self, index: u32) -> Bool { self is :weak(watch) and watch.index == index }

spec fn Link.handle(self) -> Trail? {
  match self {
    :empty => none
    :ordinary(root) => Trail.root(root.index)
    :weak(watch) => Trail.watch(watch.index)
  }
}

// Whether a link finds what a slot with this word does, and in the same way.
spec fn Link.matches(self, view: View, word: Word) -> Bool {
  match self {
    :empty => word.target() < 0
    :ordinary(root) =>
      word.target() >= 0 and not word.is_weak and view.space.roots.find(root) == word.target()
    :weak(watch) =>
      word.is_weak and view.watches.find(watch) is some(status) and status.target == word.target()
  }
}

// Whether `plain` has just the roots and watches that `linked` has apart from these links'.
spec fn are_added(links: [Link], plain: View, linked: View) -> Bool {
  plain.has_some_handles_of(linked) and every index: u32 {
    plain.space.roots.is_held(index)
        == (linked.space.roots.is_held(index) and not any link in links { link.has_root(index) })
      and plain.watches.is_held(index)
        == (linked.watches.is_held(index) and not any link in links { link.has_watch(index) })
  }
}

pub spec fn Draft.is_added(self, plain: View, linked: View) -> Bool {
  opaque

  are_added(@links, plain, linked)
}

// Whether it has the bytes and the references that this object has.
pub spec fn Draft.matches(self, view: View, object: Int) -> Bool {
  opaque

  @bytes == view.space.memory.bytes_of(object)
    and @links.size == view.space.word(object).low
    and every index, link in @links { link.matches(view, view.space.word(object + 1 + index)) }
}

// Whether its roots hold nothing but these objects.
pub spec fn Draft.holds_only(self, space: Space, objects: [Address]) -> Bool {
  opaque

  every link in @links {
    if link is :ordinary(root) {
      any object in objects { object == space.roots.target_of(root.index) }
    }
  }
}

// Whether a draft was made in `was`, and then an allocation went from `before` to `after`.
pub spec fn Draft.has_waited(self, was: View, before: View, after: View) -> Bool {
  @is_added(was, before)
    and identical(before.space, Space { ..was.space, roots: before.space.roots })
    and was.is_sound()
    and before.is_sound()
    and after.is_sound()
    and after.is_unharmed_since(before)
}

// Whether `now` is `linked` with the draft released.
spec fn Draft.is_released(self, now: View, linked: View) -> Bool {
  now.is_sound()
    and @is_added(now, linked)
    and identical(now.space, Space { ..linked.space, roots: now.space.roots })
}

pub proof fn a_refused_draft_does_no_harm(draft: Draft, stages: Stages) {
  require draft.has_waited(stages.was, stages.before, stages.after),
    draft.is_released(stages.now, stages.after),
    stages.made == -1
  claim stages.now.is_unharmed_since(stages.was)

  a_call_does_no_harm(stages)
}

pub proof fn a_draft_makes_a_duplicate(
  draft: Draft,
  stages: Stages,
  filled: View,
  original: Address,
) {
  spec was = stages.was
  spec after = stages.after
  spec now = stages.now
  spec made = stages.made

  require draft.has_waited(stages.was, stages.before, stages.after),
    draft.matches(stages.before, original),
    after.is_new(made)
  require after.space.word(made).shape() == was.space.word(original).shape()
  require identical(filled.space.roots, after.space.roots), identical(filled.watches, after.watches)
  require filled.space.is_same_but_for_object(after.space, made), draft.matches(filled, made)
  require draft.is_released(now, filled)

  claim now.is_unharmed_since(was) and now.is_new(made) and now.is_duplicate(made, was, original)

  a_call_does_no_harm(stages)
  prove every index in 0..was.space.word(original).low {
    now.has_same_reference(made + 1 + index, was, original + 1 + index)
      and if draft.links[index].handle() is some(handle) {
        stages.before.follow(handle) == was.target(original, index)
          and after.follow(handle) == now.target(made, index)
      } else {
        was.target(original, index) == -1 and now.target(made, index) == -1
      }
  } by {
    if draft.links[index].handle() is some(handle) {
      a_handle_carries_a_reference(stages, handle, made + 1 + index, original + 1 + index)
    }
  }

  a_filled_object_is_new(after, now, made)
}

pub proof fn a_draft_kept_nothing_dead(
  draft: Draft,
  plain: View,
  linked: View,
  targets: [Address],
) {
  require draft.is_released(plain, linked), draft.holds_only(linked.space, targets)
  require linked.space.has_nothing_dead()
  require every object in targets { plain.space.is_reachable(object) }
  claim plain.space.has_nothing_dead()

  prove every index: u32 {
    if plain.space.roots.is_held(index) {
      plain.space.is_reachable(plain.space.roots.target_of(index))
    }
  } by {
    a_root_reaches(plain.space, index)
  }

  nothing_has_died(plain, linked)
}
