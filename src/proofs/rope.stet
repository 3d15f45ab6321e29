// Terms for the claims about a rope that's partway through a step.
part of rope

spec fn Swing.stride(self) -> Stride { Stride { from: @from, to: @to, spin: @spin } }

// The swing is about to move the stretch of `rope` that starts at the corner `at`.
spec fn Swing.is_leaving(self, rope: Rope, at: Size) -> Bool {
  @heading == rope.corner(at).to(rope.corner(at + 1))
    and @stride().is_at(rope.corner(at), @heading)
    and @stride().lead(rope.corner(at), rope.corner(at + 1), @to) > 0
}

// This step has caught the rope on its contact `i`, and the stretch after that is settled.
spec fn Rope.is_caught(self, stride: Stride, posts: [Square], i: Size) -> Bool {
  i < @contacts.size
    and @contacts[i].spin == stride.spin
    and @contacts[i].coils == 0
    and posts.has(@contacts[i].post)
    and stride.meets(@corner(i), @corner(i + 1))
    and stride.bends(posts, @corner(i), @corner(i + 1), @corner(i + 2))
    and is_clear(posts, @corner(i + 1), @corner(i + 2))
}

// This step has caught the rope on its last contact, and it has yet to swing about that.
spec fn Rope.has_just_caught(self, swing: Swing, posts: [Square]) -> Bool {
  last = @contacts.last() else return false
  a = @corner(@contacts.size - 1)
  last.spin == swing.spin
    and last.coils == 0
    and posts.has(last.post)
    and swing.stride().meets(a, last.post)
    and swing.stride().has_caught(posts, a, last.post, swing.heading)
}

// How many coils the rope's last contact has, once the rope has swung about it as far as `end`.
spec fn Swing.coils_after(self, rope: Rope, end: Square) -> Int {
  last = rope.contacts.last() else return 0
  arrival = rope.corner(rope.contacts.size - 1).to(last.post)
  is_completed = last.spin == @spin
    and turn(@spin, @heading, arrival) > 0
    and turn(@spin, last.post.to(end), arrival) <= 0
  last.coils + if is_completed { 1 } else { 0 }
}
