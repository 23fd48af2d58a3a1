// A guest, drawn beside their place at the table.
import ../rules/angle
import ../rules/guests { Guest, Haircut }
import ../rules/rim { Place }
import ../rules/vector { Vector }
import ./drawing
import ./labels

pub table Mood | mouth: Str {
  waiting      | "M -5 11 q 5 2 10 0"
  pleased      | "M -8 9 q 8 10 16 0"
  delighted    | "M -9 8 q 9 13 18 0 z"
  put_out      | "M -6 14 q 6 -7 12 0"
}

table hair_path(haircut: Haircut) -> Str {
  :bun     => "M -24 0 a 24 24 0 0 1 48 0 q -16 -3 -24 -15 q -8 12 -24 15 M -8 -28 a 8 8 0 1 1 0 0.1"
  :fringe  => "M -24 0 a 24 24 0 0 1 48 0 l -5 -10 q -19 -4 -38 0 z"
  :curls   => "M -22 4 a 9 9 0 0 1 -1 -17 a 11 11 0 0 1 13 -12 a 13 13 0 0 1 20 0 a 11 11 0 0 1 13 12 a 9 9 0 0 1 -1 17 q -2 -17 -22 -17 q -20 0 -22 17"
  :parting => "M -24 2 a 24 26 0 0 1 48 0 q -5 -7 -11 -16 q -14 10 -33 7 z"
}

// The shoulders turn to face the table, but the head stays upright so that its face can be read.
pub view Diner(
  seat: Int,
  place: Place,
  name_at: Vector,
  count_at: Vector,
  watching: Vector,
  mood: Mood,
  visits: Int,
) {
  live guest = Guest.at(seat)
  live head = labels.head_at(place)
  live facing = F64(angle.of(place.inward())) / F64(angle.degree)

  <g class="guest {mood.name}" transform={drawing.move_to(@head)} style.color={@guest.color}>
    <g transform="rotate({@facing.to_fixed(1)})">
      <path class="arms" d="M -22 -46 Q -42 -20 -28 0 M 22 -46 Q 42 -20 28 0"/>
      <ellipse class="shoulders" rx="36" ry="21"/>
      <circle cx="-20" cy="-49" r="7" fill={@guest.skin}/>
      <circle cx="20" cy="-49" r="7" fill={@guest.skin}/>
    </g>
    <Face guest={@guest} gaze={(watching - @head).with_length(2.6)} mood={mood}/>
    <text class="name" transform={drawing.move_to(name_at - @head)}>{@guest.label}</text>
    <g transform={drawing.move_to(count_at - @head)}>
      // A new key starts the badge's pop again at each visit.
      <g class="count" key={visits}>
        <circle r="19"/>
        <text class.long={visits >= 100}>"{visits}"</text>
      </g>
    </g>
  </g>
}

view Face(guest: Guest, gaze: Vector, mood: Mood) {
  <g class="face">
    <circle r="23" fill={guest.skin}/>
    <path class="hair" d={hair_path(guest.haircut)} fill={guest.hair}/>
    <g class="eyes" transform={drawing.move_to(gaze)}>
      <circle cx="-8" cy="1" r="2.8"/>
      <circle cx="8" cy="1" r="2.8"/>
    </g>
    <path class="mouth" d={mood.mouth}/>
  </g>
}
