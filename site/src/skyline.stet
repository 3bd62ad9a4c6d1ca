// The picture of a chord's sound, with pitch running from left to right and each tone as a hill.
import ./bell { Bell, Tone }
import ./chord { Chord }
import ./spectrum { first_step, height, joint_height, last_step, note_step, tone_step }

// The part of the spectrum that's drawn. It spans the whole chord, and is as tall as what sounds.
data Frame { left: Int, right: Int, top: Int }

fn frame_for(chord: Chord, sounding: [Bell]) -> Frame {
  left = first_step(chord.bells[0])
  right = last_step(chord.bells[chord.bells.size - 1])
  var top = 0
  for step in left..=right { top = max(top, joint_height(sounding, step)) }
  Frame { left, right, top }
}

// The points of a polygon. In SVG y runs downward, so heights are negative.
fn Frame.outline(self, height_at: fn(Int) -> Int) -> Text {
  List.filled_by(@right - @left + 1, i => "{@left + i},{-height_at(@left + i)}").join(" ")
}

fn Frame.percent_across(self, step: Int) -> F64 {
  (100.0 * F64(step - @left) / F64(@right - @left)).round_to(2)
}

// With `is_missing`, the bell's hills stand behind the others', and what still shows is the gap.
// Otherwise they're drawn in front of the whole chord.
pub view Skyline(chord: Chord, bell: Bell?, is_missing: Bool, label: Str) {
  live sounding = if is_missing and bell is some(silent) {
    chord.without(silent)
  } else {
    chord.bells
  }

  live frame = frame_for(chord, @sounding)

  <div class="skyline" role="img" aria-label={label}>
    <div class="labels tones">
      if bell is some(picked) {
        for tone in [Tone.note, Tone.octave, Tone.twelfth] {
          <span class={tone.name} style.left="{@frame.percent_across(tone_step(picked, tone))}%">
            {tone.label}
          </span>
        }
      }
    </div>
    <Hills frame={@frame} sounding={@sounding} bell={bell} is_missing={is_missing}/>
    <div class="labels notes">
      for each_bell in chord.bells {
        <span
          class.picked={bell == each_bell}
          style.left="{@frame.percent_across(note_step(each_bell))}%"
        >
          {each_bell.name()}
        </span>
      }
    </div>
  </div>
}

view Hills(frame: Frame, sounding: List<Bell>, bell: Bell?, is_missing: Bool) {
  <svg
    viewBox="{frame.left} {-frame.top} {frame.right - frame.left} {frame.top}"
    preserveAspectRatio="none"
  >
    <polygon class="sounding" points={frame.outline(step => joint_height(sounding, step))}/>
    if bell is some(picked) {
      for tone in [Tone.note, Tone.octave, Tone.twelfth] {
        <path class="pointer" d="M{tone_step(picked, tone)} 0V{-frame.top}"/>
      }
      <polygon class="own" points={frame.outline(step => Int(height(picked, step)))}/>
      if is_missing {
        <polygon
          class="covered"
          points={frame.outline(
            step => min(Int(height(picked, step)), joint_height(sounding, step))
          )}
        />
      }
    }
  </svg>
}
