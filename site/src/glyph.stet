// Each sound has its own shape as well as its own color. The shapes are 24 units wide, around 0,0.
import ./pattern { Sound }

pub table outline(sound: Sound) -> Str {
  :clap  => "M0-12 2.7-6.5 8.5-8.5 6.5-2.7 12 0 6.5 2.7 8.5 8.5 2.7 6.5 0 12-2.7 6.5-8.5 8.5-6.5 2.7-12 0-6.5-2.7-8.5-8.5-2.7-6.5Z"
  :knees => "M-11.5 8V-3a5.2 5.2 0 0 1 10.4 0V8ZM1.1 8V-3a5.2 5.2 0 0 1 10.4 0V8Z"
  :stamp => "M-9-11H1V-2L8 1Q11 2.5 11 6V10H-1V8H-3V10H-9Z"
}

pub view Glyph(sound: Sound) {
  <svg class="sound-shape {sound.name}" viewBox="-13 -13 26 26" aria-hidden="true">
    <path d={outline(sound)}/>
  </svg>
}
