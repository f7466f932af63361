// Picks the drums out of what was heard, for the tests of the rules and of the page.
import ./sounds { Cue, Drum }

// Each drum that sounded, and when.
pub fn hits_in(cues: [Cue]) -> List<(Int, Drum)> {
  cues.filter_map(cue => if cue.sound is :drum(drum) { (cue.at, drum) } else { none })
}

pub fn drums_in(cues: [Cue]) -> List<Drum> { hits_in(cues).map(hit => hit.1) }
