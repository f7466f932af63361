// The player's best results, which the browser keeps.
import json { Json }
import ./review { Stars }

// The points and the stars may come from different shows.
pub data Best is Json { points: Int, stars: Stars }

// A course's name is its key.
pub data Bests is Json { courses: Map<Text, Best> = Map() }

// Returns true if the points beat an earlier best.
pub fn Bests.record(edit self, course: Str, new: Best) -> Bool {
  // Only a show that reached the flag has a star.
  proved require new.stars >= 1

  claim @courses.get(course) is some(best) and best.points >= new.points and best.stars >= new.stars

  // No result, however bad, takes away what has been won on any course.
  claim every name, before in old @courses {
    @courses.get(name) is some(after)
      and after.points >= before.points
      and after.stars >= before.stars
  }

  // Nothing is kept but what was there before, and this result on its own course.
  claim every name, after in @courses {
    before = (old @courses).get(name)
    (before?.points == some(after.points) or (name == course and after.points == new.points))
      and (before?.stars == some(after.stars) or (name == course and after.stars == new.stars))
  }

  earlier = @courses.get(course) else new
  @courses[course] = Best {
    points: max(earlier.points, new.points),
    stars: max(earlier.stars, new.stars),
  }

  new.points > earlier.points
}

test "the best points and the best stars are each kept" {
  var bests = Bests {}
  expect not bests.record("encore", Best { points: 500, stars: 2 })
  expect not bests.record("encore", Best { points: 500, stars: 1 })
  expect bests.record("encore", Best { points: 600, stars: 1 })
  expect bests.courses.get("encore") == Best { points: 600, stars: 2 }
}
