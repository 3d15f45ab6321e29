// A taut rope among thin posts.
//
// Only the last stretch of the rope moves when the goat does. It swings about the last post that it
// touches, lets go of that post when it swings back past straight, and catches on any post that it
// meets. All of that is decided by whole numbers, so posts that line up are no special danger.
import ./grid { Direction, Offset, Spin, Square, one_square }

// How much rope one full coil around a post uses.
pub const coil_length = one_square

// A post that the rope touches. A rope that runs straight past a post touches it too, and has to
// remember on which side.
pub data Contact {
  post: Square,
  spin: Spin,      // the way that the rope goes around the post, on its way to the goat
  coils: Int = 0,  // how many full turns it makes there
}

// `contacts` runs from the stake to the goat.
pub type Rope {
  pub readonly stake: Square,
  pub readonly contacts: List<Contact>,
  pub readonly goat: Square,
}

// The rope is straight from each corner to the next. Corner 0 is the stake, then come the posts
// that it touches, and the last is the goat.
pub spec fn Rope.corner(self, i: Int) -> Square {
  if i <= 0 { @stake } else if i <= @contacts.size { @contacts[i - 1].post } else { @goat }
}

spec fn Rope.stretch_length(self, i: Int) -> Int { @corner(i).to(@corner(i + 1)).length() }

// Returns the rope of a goat who stands next to her stake.
pub fn Rope.new(stake: Square, side: Direction) -> Rope? {
  Rope { stake, contacts: [], goat: try stake.neighbor(side) }
}

// Returns how much rope is paid out, in millionths of a square.
pub fn Rope.length(self) -> Int {
  // It's the straight stretches, and a square for each coil.
  claim result
    == range_list(0, @contacts.size + 1).sum(i => @stretch_length(i))
      + @contacts.sum(contact => contact.coils) * one_square

  var total = 0, from = @stake
  for at, contact in @contacts {
    invariant from == @corner(at)
    invariant total
      == range_list(0, at).sum(i => @stretch_length(i))
        + @contacts[..at].sum(earlier => earlier.coils) * one_square

    total += from.to(contact.post).length() + contact.coils * coil_length
    from = contact.post
  }

  total + from.to(@goat).length()
}

// Returns the rope after the goat has walked to `next`. `posts` includes the stake.
pub fn Rope.pulled_to(self, next: Square, posts: [Square]) -> Rope {
  require (next.x - @goat.x).abs() + (next.y - @goat.y).abs() == 1 and not posts.has(next)

  claim result.goat == next and result.stake == @stake

  var rope = Rope { ..self, goat: next }
  heading = @pivot().to(@goat)

  // A step straight toward the pivot or away from it swings nothing.
  spin = heading.spin_to(@pivot().to(next)) else return rope

  // The goat walks in a straight line, so the rope swings the same way about every pivot.
  var swing = Swing { spin, heading, from: @goat, to: next }
  rope.unwind(edit swing, posts)
  rope.wind(edit swing, posts)
  rope
}

// The point that the last stretch swings about.
fn Rope.pivot(self) -> Square { @contacts.last()?.post else @stake }

// Returns the heading on which the rope arrives at its last contact. If it leaves on that heading
// too, it's straight there, or has just completed a coil.
fn Rope.arrival(self) -> Offset {
  require @contacts.size > 0

  before = if @contacts.size > 1 { @contacts[@contacts.size - 2].post } else { @stake }
  before.to(@pivot())
}

// Lets go of each post that the swing takes the rope away from.
fn Rope.unwind(edit self, edit swing: Swing, posts: [Square]) {
  while @contacts.last() is some(last) and last.spin != swing.spin {
    straight = @arrival()
    end = swing.end(last.post, swing.posts_met(last.post, posts))

    // A rope that only gets as far as straight still touches the post. So it does if it meets
    // another post at that very moment.
    if not swing.leaves(straight, end) { return }
    if last.coils > 0 {
      @contacts[@contacts.size - 1].coils -= 1
      return
    }

    _ = @contacts.pop()
    swing.heading = straight
  }
}

// Catches on each post that the rest of the swing meets.
fn Rope.wind(edit self, edit swing: Swing, posts: [Square]) {
  loop {
    pivot = @pivot()
    met = swing.posts_met(pivot, posts)
    end = swing.end(pivot, met)
    if @contacts.last() is some(last)
        and last.spin == swing.spin
        and swing.reaches(@arrival(), end) {
      @contacts[@contacts.size - 1].coils += 1
    }

    if met.is_empty() { return }
    for post in met { @contacts.push(Contact { post, spin: swing.spin }) }
    swing.heading = end
  }
}

// The last stretch of the rope, partway through a step between two squares. It has got as far as
// `heading`, and has less than half a turn to go.
type Swing { spin: Spin, heading: Offset, from: Square, to: Square }

fn Swing.is_before(self, first: Offset, second: Offset) -> Bool { first.spin_to(second) == @spin }

// Returns whether the swing arrives at `mark` on its way to `end`, which counts too.
fn Swing.reaches(self, mark: Offset, end: Offset) -> Bool {
  @is_before(@heading, mark) and not @is_before(end, mark)
}

// Returns whether the swing goes on from `mark` on its way to `end`. It may be at `mark` already.
fn Swing.leaves(self, mark: Offset, end: Offset) -> Bool {
  not @is_before(mark, @heading) and @is_before(mark, end)
}

// Returns the first post that the rope meets as it swings about `pivot`. If it meets several in a
// line, it returns them all, nearest first.
fn Swing.posts_met(self, pivot: Square, posts: [Square]) -> List<Square> {
  swept = posts.filter(post => {
    is_short_of_goat = @is_before(@from.to(@to), @from.to(post))
    is_short_of_goat and @reaches(pivot.to(post), pivot.to(@to))
  })

  first = swept.filter(post => not swept.any(other => @is_before(pivot.to(other), pivot.to(post))))
  first.sorted_by(post => pivot.to(post).length())
}

// Returns the heading at which the rope stops swinging about `pivot`, given the posts that it
// meets.
fn Swing.end(self, pivot: Square, met: [Square]) -> Offset { pivot.to(met.first() else @to) }
