// The terms that a draft's claims use.

part of draft

spec fn Link.has_root(self, index: u32) -> Bool { self is :ordinary(root) and root.index == index }

spec fn Link.has_watch(self, index: u32) -> Bool { self is :weak(watch) and watch.index == index }

// Whether a link finds what a slot with this word does, and in the same way.
spec fn Link.matches(self, view: View, word: Word) -> Bool {
  match self {
    :empty => word.target() < 0
    :ordinary(root) =>
      word.target() >= 0 and not word.is_weak and view.space.roots.find(root) == word.target()
    :weak(watch) =>
      word.is_weak and view.watches.find(watch) is some(status) and status.target == word.target()
  }
}

// Whether `plain` has just the roots and watches that `linked` has apart from these links'.
spec fn are_added(links: [Link], plain: View, linked: View) -> Bool {
  plain.has_some_handles_of(linked) and every index: u32 {
    plain.space.roots.is_held(index)
        == (linked.space.roots.is_held(index) and not any link in links { link.has_root(index) })
      and plain.watches.is_held(index)
        == (linked.watches.is_held(index) and not any link in links { link.has_watch(index) })
  }
}

pub spec fn Draft.is_added(self, plain: View, linked: View) -> Bool {
  are_added(@links, plain, linked)
}

// Whether it has the bytes and the references that this object has.
pub spec fn Draft.matches(self, view: View, object: Int) -> Bool {
  @bytes == view.space.memory.bytes_of(object)
    and @links.size == view.space.word(object).low
    and every index, link in @links { link.matches(view, view.space.word(object + 1 + index)) }
}

// Whether its first few links hold nothing but these objects.
pub spec fn Draft.holds_only(self, space: Space, count: Int, objects: [Address]) -> Bool {
  every at, link in @links {
    if at < count and link is :ordinary(root) {
      any object in objects { object == space.roots.target_of(root.index) }
    }
  }
}
