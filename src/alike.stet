// What it means for two tangles to be alike, and a proof that `likeness` says just that.
part of shape

// A way to look at a tangle. `cut` joins its ends, and cuts the ring open that many passes on.
spec data View { is_backward: Bool, is_flipped: Bool, is_mirrored: Bool, cut: Int }

spec fn allows(likeness: Likeness, view: View, size: Int) -> Bool {
  match likeness {
    :same => view.cut == 0 and not view.is_mirrored and not view.is_backward and not view.is_flipped
    :turned => view.cut == 0 and not view.is_mirrored
    :mirrored => view.cut == 0 and view.is_mirrored
    :rejoined => 0 < view.cut < size and not view.is_mirrored
  }
}

// Which of a tangle's passes comes at this position in the view.
spec fn source(view: View, size: Int, at: Int) -> Int {
  along = if at + view.cut < size { at + view.cut } else { at + view.cut - size }
  if view.is_backward { size - 1 - along } else { along }
}

// Seen in this view, `a` goes over and under as `b` does, twists as `b` does, and comes back to its
// crossings when `b` does. Numbers and places don't count.
spec fn shows(view: View, a: [Pass], b: [Pass]) -> Bool {
  a.size == b.size and every at in 0..b.size { shows_pass(view, a, b, at) }
}

spec fn shows_pass(view: View, a: [Pass], b: [Pass], at: Int) -> Bool {
  seen = a.get(source(view, a.size, at)) else return false
  pass = b.get(at) else return false
  (seen.level != pass.level) == view.is_flipped
    and (seen.crossing.hand != pass.crossing.hand) == view.is_mirrored
    and every other in 0..b.size {
      (a.get(source(view, a.size, other)) is some(each) and each.crossing == seen.crossing)
        == (b[other].crossing == pass.crossing)
    }
}

spec fn are_alike(a: [Pass], b: [Pass], likeness: Likeness) -> Bool {
  any view: View { allows(likeness, view, a.size) and shows(view, a, b) }
}

pub proof fn tangles_are_called_alike_just_if_they_are(a: Tangle, b: Tangle) {
  claim if Shape.of(a).likeness(Shape.of(b)) is some(likeness) {
    are_alike(a.passes(), b.passes(), likeness)
  } else {
    every likeness: Likeness { not are_alike(a.passes(), b.passes(), likeness) }
  }

  (a_marks, b_marks) = (Shape.of(a).marks, Shape.of(b).marks)
  prove every view: View {
    if 0 <= view.cut <= a_marks.size {
      shows_marks(view, a_marks, b_marks) == shows(view, a.passes(), b.passes())
    }
  } by {
    marks_show_passes(view, a_marks, b_marks, a.passes(), b.passes())
  }
}

// The same as `shows`, for the marks that the code compares.
spec fn shows_marks(view: View, a: [Mark], b: [Mark]) -> Bool {
  a.size == b.size and every at in 0..b.size { shows_mark(view, a, b, at) }
}

spec fn shows_mark(view: View, a: [Mark], b: [Mark], at: Int) -> Bool {
  seen = a.get(source(view, a.size, at)) else return false
  mark = b.get(at) else return false
  (seen.level != mark.level) == view.is_flipped
    and (seen.hand != mark.hand) == view.is_mirrored
    and mark.reach == if view.is_backward { a.size - seen.reach } else { seen.reach }
}

spec fn are_marked_alike(a: [Mark], b: [Mark], likeness: Likeness) -> Bool {
  any view: View { allows(likeness, view, a.size) and shows_marks(view, a, b) }
}

proof fn marks_show_passes(view: View, a_marks: [Mark], b_marks: [Mark], a: [Pass], b: [Pass]) {
  require are_marks_of(a_marks, a), are_marks_of(b_marks, b), 0 <= view.cut <= a.size
  claim shows_marks(view, a_marks, b_marks) == shows(view, a, b)

  if a.size == b.size {
    prove every at in 0..b.size {
      shows_mark(view, a_marks, b_marks, at) == shows_pass(view, a, b, at)
    } by {
      mark_shows_pass(view, a_marks, b_marks, a, b, at)
    }
  }
}

proof fn mark_shows_pass(
  view: View,
  a_marks: [Mark],
  b_marks: [Mark],
  a: [Pass],
  b: [Pass],
  at: Int,
) {
  require are_marks_of(a_marks, a), are_marks_of(b_marks, b), 0 <= view.cut <= a.size
  require a.size == b.size, 0 <= at < b.size
  claim shows_mark(view, a_marks, b_marks, at) == shows_pass(view, a, b, at)

  reach = b_marks[at].reach
  partner = if at + reach < b.size { at + reach } else { at + reach - b.size }
  prove b[partner].crossing == b[at].crossing
}

spec fn is_mirror(a: [Mark], b: [Mark]) -> Bool {
  a.size == b.size and every at, mark in a {
    mark.reach == b[at].reach and mark.level == b[at].level and mark.hand != b[at].hand
  }
}

spec fn is_cut_at(a: [Mark], b: [Mark], cut: Int) -> Bool {
  0 < cut < a.size and a.size == b.size and every at, mark in b {
    mark == a[if at + cut < a.size { at + cut } else { at + cut - a.size }]
  }
}

spec fn is_recut(a: [Mark], b: [Mark]) -> Bool {
  any cut in 1..a.size { is_cut_at(a, b, cut) }
}

// Nothing that's turned in this way makes `a` like `b`.
spec fn is_ruled_out(a: [Mark], b: [Mark], is_backward: Bool, is_flipped: Bool) -> Bool {
  opaque

  every view: View {
    if view.is_backward == is_backward
        and view.is_flipped == is_flipped
        and shows_marks(view, a, b) {
      every likeness: Likeness { not allows(likeness, view, a.size) }
    }
  }
}

// `seen` is `a`, turned in one of the four ways. Comparing it with `b` covers each view that's
// turned in that way.
proof fn compare_turn(a: [Mark], seen: [Mark], b: [Mark], is_backward: Bool, is_flipped: Bool) {
  spec plain = View { is_backward, is_flipped, is_mirrored: false, cut: 0 }

  require a.size == b.size, shows_marks(plain, a, seen)

  claim if seen == b { are_marked_alike(a, b, :turned) }
  claim if is_mirror(seen, b) { are_marked_alike(a, b, :mirrored) }
  claim if is_recut(seen, b) { are_marked_alike(a, b, :rejoined) }
  claim seen == b
    or is_mirror(seen, b)
    or is_recut(seen, b)
    or is_ruled_out(a, b, is_backward, is_flipped)

  prove every at in 0..a.size { shows_mark(plain, a, seen, at) }
  prove shows_marks(plain, a, b) == (seen == b) by {
    prove every at in 0..a.size { shows_mark(plain, a, b, at) == (seen[at] == b[at]) }
  }

  mirror = View { ..plain, is_mirrored: true }
  prove shows_marks(mirror, a, b) == is_mirror(seen, b) by {
    prove every at in 0..a.size {
      shows_mark(mirror, a, b, at)
        == (seen[at].reach == b[at].reach
          and seen[at].level == b[at].level
          and seen[at].hand != b[at].hand)
    }
  }

  prove every cut in 1..a.size {
    shows_marks(View { ..plain, cut }, a, b) == is_cut_at(seen, b, cut)
  } by {
    prove every at in 0..a.size {
      shows_mark(View { ..plain, cut }, a, b, at)
        == (b[at] == seen[if at + cut < a.size { at + cut } else { at + cut - a.size }])
    }
  }

  prove every view: View {
    if view.is_backward == is_backward
        and view.is_flipped == is_flipped
        and not view.is_mirrored
        and 0 < view.cut < a.size {
      shows_marks(view, a, b) == is_cut_at(seen, b, view.cut)
    }
  } by {
    prove view == View { ..plain, cut: view.cut }
  }
}
