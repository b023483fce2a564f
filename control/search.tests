import ./angle { degrees }

const beam = degrees(2)

// A search that has gone on for some seconds, after the motors took some ticks.
fn search_after(held_ticks: Int, seconds: Int = 20) -> Search {
  var search = Search()
  for _ in 0..held_ticks { search.wait_for_motors() }
  for _ in 0..100 * seconds { search.advance(beam) }
  search
}

fn Search.keeps_its_place(self) -> Bool {
  var next = copy self
  next.take_new_direction()
  next != Search()
}

test "a search keeps its place once the motors have held it up for 4 seconds, or it has paused" {
  var search = search_after(399)
  expect not search.keeps_its_place()
  if each(true, false) { search.wait_for_motors() } else { search.pause() }
  expect search.keeps_its_place()
}

test "a search that has had its half minute starts afresh" {
  expect not search_after(400, seconds: 40).keeps_its_place()
}

test "a search that's set aside is judged as it was then, whatever its next spiral does" {
  (held_before, held_after, is_kept) = each((400, 0, true), (0, 400, false))
  var search = search_after(held_before)
  search.set_aside()
  for _ in 0..held_after { search.wait_for_motors() }
  if each(true, false) { search.set_aside() } else { search.rewind() }
  expect search.keeps_its_place() == is_kept
}

test "rewinding forgets a place that wasn't set aside" {
  var search = search_after(400)
  search.rewind()
  expect search == Search()
}

test "a search that was set aside behind time is still catching up after a second new direction" {
  var search = search_after(400)
  search.set_aside()
  search.take_new_direction()
  once = copy search
  search.take_new_direction()
  expect search == once
}
