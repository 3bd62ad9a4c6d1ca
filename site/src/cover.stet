// Finds the two things worth saying about a gap: what hides it best, and what gives it away.
import ./bell { Bell, Tone }
import ./spectrum { height, joint_height, tone_step }

// The `tone` of another `bell` that lands on the missing bell's `hidden` tone.
pub data Cover { bell: Bell, tone: Tone, hidden: Tone }

// The cover that hides the most, or none if no tone lands within a quarter tone of the bell's.
pub fn best_cover(missing: Bell, rest: [Bell]) -> Cover? {
  var covers = List<Cover>()
  for hidden in Tone.all {
    for bell in rest {
      for tone in Tone.all {
        distance = tone_step(bell, tone) - tone_step(missing, hidden)
        if distance.abs() <= 2 { covers.push(Cover { bell, tone, hidden }) }
      }
    }
  }

  covers.max_by(cover => min(cover.tone.strength, cover.hidden.strength))
}

// The missing bell's tone that would stand furthest above the rest of the sound.
pub fn clearest_tone(missing: Bell, rest: [Bell]) -> Tone {
  clearest = Tone.all.max_by(tone => {
    step = tone_step(missing, tone)
    Int(height(missing, step)) - joint_height(rest, step)
  })

  clearest else panic("a bell has tones")
}
