// What a field gives up when it's sown with something other than its leader.
import ./comparison { mean_gain, shared_count }
import ./field { Hectares }
import ./meeting { head_to_head }
import ./report { Report }
import ./varieties { Variety }
import ./verdict { verdict_of }

// `gain` is the leader's margin over the field's wheat, which may be a loss. `extra` is that over
// the whole field, in hundredths of a tonne.
pub data Difference { gain: Int, extra: Int }

// `shared` counts the trials that grew both wheats. There's no difference if that's too few to say.
pub data Forgone { leader: Variety, sown: Variety, shared: Int, difference: Difference? }

pub fn forgone_on(report: Report, area: Hectares, sown: Variety) -> Forgone? {
  claim match verdict_of(report) {
    :change(leader, _) if leader.variety != sown => result?.leader == leader.variety
    else => result is none
  }

  claim if result is some(it) {
    it.sown == sown
      and it.shared == shared_count(report.trials, it.leader, sown)
      and if it.shared < 5 {
        it.difference is none
      } else {
        it.difference?.gain == mean_gain(report.trials, it.leader, sown)
          and it.difference?.extra == area * mean_gain(report.trials, it.leader, sown)
      }
  }

  // A field that keeps its wheat always gets a figure, and it's the one in the verdict.
  claim if sown == report.current and verdict_of(report) is :change(_, gain) {
    result is some(it) and it.difference?.gain == gain
  }

  :change(standing, _) = verdict_of(report) else return none
  leader = standing.variety
  if leader == sown { return none }
  meeting = head_to_head(report, leader, sown)
  Forgone {
    leader,
    sown,
    shared: meeting.record.shared(),
    difference: meeting.gain.map(gain => Difference { gain, extra: area * gain }),
  }
}
