// Pip the walker, who's drawn facing right, with both boots on the origin.
import ../report/chatter { Mood }

pub view Pip(mood: Mood, is_walking: Bool = false, faces_left: Bool = false) {
  <g class="pip" class.walking={is_walking}>
    <ellipse rx="11" ry="3" fill="#0003"/>
    <g transform="scale({if faces_left { -1 } else { 1 }} 1)">
      <path class="limb back" d="M-2 -13V-2H1"/>
      <path class="limb front" d="M3 -13V-2H6"/>
      <g class="body">
        <rect x="-14" y="-28" width="11" height="15" rx="4" fill="#e39a1f"/>
        <circle cx="-10" cy="-29" r="3.4" fill="#3d8bb5"/>
        <rect x="-6" y="-27" width="13" height="17" rx="6" fill="#dd4a3a"/>
        <path d="M14 -24L12 -1" stroke="#9a6b3a" stroke-width="1.7"/>
        <path d="M2 -22L7 -17L12 -19" fill="none" stroke="#b5362a" stroke-width="3.6"/>
        <circle cx="13.4" cy="-19.4" r="2.1" fill="#f5c9a0"/>
        <Head mood={mood}/>
      </g>
    </g>
    if mood != :cheerful {
      <text class="thought" x="17" y="-41">
        if mood == :lost { "?" } else { "!" }
      </text>
    }
  </g>
}

view Head(mood: Mood) {
  <circle cx="1" cy="-34" r="8.6" fill="#f5c9a0"/>
  <path d="M-7.6 -38.5A8.8 8.6 0 0 1 9.6 -38.5Z" fill="#3d8bb5"/>
  <path d="M-7.2 -38.8H9.2" stroke="#fffaf0" stroke-width="2.6"/>
  <circle cx="0" cy="-47.5" r="3" fill="#ffcf33"/>
  <circle cx="-2.6" cy="-31.2" r="1.8" fill="#f09a86"/>
  <path d="M0.5 -34.6v0.6M6 -34.6v0.6" stroke="#3a2a20" stroke-width="1.9"/>
  <g fill="none" stroke="#3a2a20" stroke-width="1.1">
    match mood {
      :cheerful => <path d="M0.6 -30.6Q3.3 -27.4 6 -30.6"/>
      :startled => <circle cx="3.3" cy="-29.6" r="1.3"/>
      :lost => <path d="M1 -29.2Q3 -30.8 5.6 -29.8"/>
    }
  </g>
}
