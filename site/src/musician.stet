// A drawing of one member of the band, in the color of the text around it.
import ./rules/band { Member }

pub view Musician(member: Member) {
  <svg viewBox="0 0 80 96" aria-hidden="true">
    if member == :choir {
      <g transform="translate(-14 20) scale(0.78)"><Singer/></g>
      <g transform="translate(31 20) scale(0.78)"><Singer/></g>
      <g transform="translate(4 9) scale(0.9)"><Singer/></g>
    } else {
      <path class="legs" d="M35 60 28 92M44 60 51 92"/>
      <g class="bob">
        <path class="torso" d="M40 38V57"/>
        <circle class="skin" cx="40" cy="20" r="9"/>
        <path class="hair" d={hair_of(member)}/>
        <Gear member={member}/>
      </g>
    }
  </svg>
}

table hair_of(member: Member) -> Literal {
  :bass   => "M29 24a14 14 0 1 1 22 0l-2-8H31z"
  :guitar => "M28 36V19a12 12 0 0 1 24 0v17l-5-3V16H33v17z"
  :organ  => "M24 16h32v-3h-7V3H31v10h-7z"
  :horns  => "M30 17a10 9 0 0 1 20-3l8 3z"
  else    => "M31 17 27 6l8 4 4-9 5 9 8-5-3 12z"
}

view Singer() {
  <g class="bob">
    <path class="robe" d="M32 31h16l9 63H23z"/>
    <circle class="skin" cx="40" cy="20" r="9"/>
    <path class="hair" d="M30 20a10 11 0 0 1 20 0l-10-6z"/>
    <ellipse class="dark" cx="40" cy="24" rx="2.2" ry="2.8"/>
    <path class="gear" d="M32 31h16l-8 14z"/>
  </g>
}

view Gear(member: Member) {
  match member {
    :bass => {
      <path class="neck" d="M34 57 75 33"/>
      <path class="gear" d="M20 58c-1-9 8-10 12-9l9-4-1 6 6 5-8 3c-3 11-17 10-18-1z"/>
      <path class="arms" d="M31 36l-7 12 8 8M49 36l7 15 7-10"/>
    }
    :guitar => {
      <path class="neck" d="M36 56 72 28"/>
      <path class="gear" d="M45 48 14 57l13 4-1 13z"/>
      <path class="arms" d="M31 36l-7 10 9 9M49 36l7 12 6-11"/>
    }
    :organ => {
      <path class="neck" d="M20 64 58 93M60 64 22 93"/>
      <path class="gear" d="M9 55h62v11H9z"/>
      <path class="keys" d="M13 58h56"/>
      <path class="arms" d="M31 36l-9 10 5 8M49 36l9 10-5 8"/>
    }
    :horns => {
      <path class="gear" d="M45 22l20-4 10-10 3 20-12-6-20 3z"/>
      <path class="arms" d="M31 36l14 5 8-14M49 36l10 1 1-12"/>
    }
    else => {
      <path class="gear" d="M14 57l40-15 19-11 3 5-16 15-41 18z"/>
      <path class="keys" d="M19 60 55 46"/>
      <path class="arms" d="M31 36l-7 9 7 10M49 36l10 12 8-10"/>
    }
  }
}
