import ./painting { Painting, shows, sizes_for_each_sprite }
import ./plays { played }
import ./walks { at }

fn expect_glows_after(paddock_number: Int, keys: Str, blamed: [Square]) {
  for size in sizes_for_each_sprite {
    Painting.new(played(paddock_number, keys), size).expect_glows(blamed)
  }
}

test "just the posts to blame are marked, and only while arrows show" {
  expect_glows_after(1, "H", [])
  expect_glows_after(4, "UURRRRDDDD", [])
  expect_glows_after(4, "UURRRRDDDDH", [at(6, 2)])
  expect_glows_after(4, "UURRRRDDDDHHH", [])
  expect_glows_after(9, "DRRRRURRRUUUUH", [at(4, 5), at(7, 4)])
  expect_glows_after(9, "DRRRRURRRUUUUHDDD", [])
  expect_glows_after(5, "URRRUULLDDRRUULLDDHH", [at(5, 1)])

  // The way unwinds the rope from a post without taking it off, and then hardly unwinds a coil.
  expect_glows_after(5, "URRRRRRDDLLUURRRH", [at(8, 3)])
  expect_glows_after(5, "URRRDDLLUURRDH", [])

  // A red rope goes all around the stake, and then is coiled four times on a post.
  expect_glows_after(5, "URRRDDLLLLLUURRDDDH", [at(2, 3)])
  expect_glows_after(5, "URRRDDDRRRULLLLLU" + "URRDDLLU".repeat(3) + "URRDRH", [at(5, 3)])
}

test "the glow stays off the post beside the one that's to blame" {
  app = played(4, "UURRRRDDDDH")
  expect shows(app, at(6, 2), :blame) and not shows(app, at(6, 3), :blame)
}
