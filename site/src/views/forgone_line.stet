// The line in a row of the plan that says what the field gives up by not getting its leader.
import ../forgone { Difference, Forgone }
import ../state/finder
import ../wording { tonnes }

pub view ForgoneLine(forgone: Forgone) {
  live leader = forgone.leader.label
  live sown = forgone.sown.label
  live trials = forgone.shared.with_noun("trial", "trials")

  <p class="forgone">
    if forgone.difference is some(difference) {
      <DifferenceSentence leader={@leader} sown={@sown} difference={difference}/>

      // A new wheat's row has its own gain and trials, which this figure doesn't follow from.
      if forgone.sown != finder.chosen.current { " That's head to head, in {@trials}." }
    } else {
      "{@leader} leads here. It shared {@trials} with {@sown}, which is too few to say how their yields differ."
    }
  </p>
}

view DifferenceSentence(leader: Str, sown: Str, difference: Difference) {
  live gap = "{tonnes(difference.gain)} t/ha"
  live total = "{tonnes(difference.extra)} t"

  if difference.gain > 0 {
    "{leader} leads here, and yields "
    <span>{@gap}</span>
    " more than {sown}: "
    <span>{@total}</span>
    " on this field."
  } else if difference.gain < 0 {
    "{leader} leads here, but yields "
    <span>{@gap}</span>
    " less than {sown}: "
    <span>{@total}</span>
    " less on this field."
  } else {
    "{leader} leads here, but yields the same as {sown}, with a gap of "
    <span>{@gap}</span>": "
    <span>{@total}</span>
    " on this field."
  }
}
