// Expands a change ringing method and a conductor's calls into rows, and says whether they work.

// Whatever bytes the caller passes, it gets a report or a refusal, so long as memory lasts.
must not panic

import ./change { is_rounds }
import ./composition { Composition, Refusal, parts_are_apart, positions_are_reached, words_of }
import ./counting { all_differ }
import ./order { lead_has_begun }
import ./report { Report }
import ./touch { are_ringable, follow, ring }

// Rings a composition from rounds until rounds or some other row comes up again. One that doesn't
// work still gets a report. It's only refused if it makes no sense as it's written.
export fn prove_composition(composition: Composition) -> Report fails Refusal {
  claim terminates

  // It's refused just when it makes no sense, and then the refusal points to what's wrong.
  claim succeeds == composition.is_sound()
  claim if fails refusal { composition.deserves(refusal) }

  // The rows are the ones that the conductor wrote down.
  claim if succeeds {
    spec schedule = composition.schedule()
    composition.describes(schedule)
      and follow(result.rows, schedule)
      and every call in schedule.calls { composition.is_in_position(call, result.rows) }
  }

  // A band never rings a row twice in a composition that passed, or ends anywhere but in rounds.
  claim if succeeds and result.verdict is :passes {
    is_rounds(result.rows[0])
      and is_rounds(result.rows[result.rows.size - 1])
      and all_differ(result.rows[..result.rows.size - 1])
  }

  claim if succeeds { are_ringable(result.rows, composition.bells) }

  // No part loses or gains a call, and no two parts have calls in the same lead.
  claim if succeeds {
    spec count = words_of(composition.calling).size
    result.calls.size == count * (composition.parts else 1) and every i in 1..result.calls.size {
      if i % count == 0 { result.calls[i - 1].spot.lead < result.calls[i].spot.lead }
    }
  }

  // A band that's told that its spliced works has begun every lead of every part.
  claim if succeeds and result.verdict is :passes and words_of(composition.order).size > 1 {
    result.splicing is some(splicing)
      and splicing.leads.size >= words_of(composition.order).size * (composition.parts else 1)
  }

  claim if succeeds { result.is_explained(composition.schedule()) }

  // Spliced gets its leads and its methods' counts, which add up to the changes that were rung.
  claim if succeeds {
    spec changes = result.rows.size - 1
    (result.splicing is not none) == composition.is_spliced()
      and if result.splicing is some(splicing) {
        splicing.sums_up(composition.schedule().order, changes)
          and splicing.counts.sum(count => count.changes) == changes
      }
  }

  // The caller gets just what was rung, so all that `ring` claims holds of the report.
  claim if succeeds {
    spec schedule = composition.schedule()
    result.rows == ring(schedule).rows
      and result.verdict == ring(schedule).verdict
      and result.calls.size == schedule.calls.size
      and every i, call in schedule.calls {
        result.calls[i].name == call.name
          and result.calls[i].position == call.position
          and result.calls[i].spot.row == call.start + 1
          and result.calls[i].spot.is_in(schedule)
      }
  }

  schedule = composition.schedule()
  report = Report(schedule)
  proof positions_are_reached(composition, schedule, report.rows)
  proof parts_are_apart(composition, schedule, report.calls)
  proof lead_has_begun(schedule.order, schedule.leads_due() - 1, report.rows.size - 2)
  report
}
