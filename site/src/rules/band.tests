// Plays bars of four beats, where x is on time, and gives the size of the band after each.
fn lineups(bars: Str) -> List<Int> {
  var band = Band(), sizes = List<Int>()
  for bar in bars.words() {
    for beat in bar.bytes {
      band.hear(if beat == 'x' { :on_beat } else { :late })
    }

    band.review()
    sizes.push(band.lineup)
  }

  sizes
}

test "members join one to a bar while the groove holds, until the band is full" {
  expect lineups("xxxx xxxx xxxx xxxx xxxx xxxx xxxx") == [1, 2, 3, 4, 5, 6, 6]
}

test "one slip in eight is forgiven, two or three hold the band, and four lose a member" {
  expect lineups("xxxx xxx. xxxx xx.. x.xx ...x") == [1, 2, 3, 3, 3, 2]
}

test "the bassist stays, and old mistakes are forgotten" {
  expect lineups("xxxx xxxx .... .... .... xxxx xxxx") == [1, 2, 1, 1, 1, 1, 2]
}

expect members_of(3) == [:bass, :guitar, :organ]
expect Member.all.size == full_size
