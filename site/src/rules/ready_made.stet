// The ready-made wheels. Each row is a beat.
import ./rim { Rim, standard }

pub table ReadyMade | title: Str {
  standard          | "Standard"
  rock              | "Rock"
  disco             | "Disco"
  reggaeton         | "Reggaeton"
}

pub fn ReadyMade.rim(self) -> Rim {
  match self {
    :standard => standard
    :rock => rock
    :disco => disco
    :reggaeton => reggaeton
  }
}

// A backbeat, with a second kick after the third beat.
const rock = Rim {
  places: [
    :kick, none, :hat, none,
    :snare, none, :hat, none,
    :kick, none, :kick, none,
    :snare, none, :hat, none,
  ],
}

// Four on the floor, with the hat open between the beats.
const disco = Rim {
  places: [
    :kick, :hat, :open_hat, :hat,
    :kick, :hat, :open_hat, :hat,
    :kick, :hat, :open_hat, :hat,
    :kick, :hat, :open_hat, :hat,
  ],
}

// The dembow, whose snare comes three sixteenths and six after every other kick.
const reggaeton = Rim {
  places: [
    :kick, none, :shaker, :snare,
    :kick, none, :snare, none,
    :kick, none, :shaker, :snare,
    :kick, none, :snare, none,
  ],
}
