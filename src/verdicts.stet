// Whether a setting detects real deaths within a deadline. README.md gives the same rules.
import ./gossip/detection { Detection }
import ./gossip/scenario { TimeMs }
import ./samples { Sample }
import ./state { Order }

// `place` is where a ranking lists it.
pub table Verdict | place: Int {
  meets           | 0
  unproven        | 1
  too_slow        | 2
}

// `trials` are all of one setting's runs in these sweeps.
pub fn Verdict.of(trials: [Trial], sweeps: [Text]) -> Verdict {
  if trials.any(trial => trial.late_deaths > 0) { return :too_slow }

  is_unproven = trials.any(trial => trial.has_undetected_death)
    or trials.any(trial => trial.sample.run.progress is :queued | :running | :failed(_))
    or sweeps.any(sweep => not has_tried(sweep, trials))
    or trials.all(trial => trial.all_had_head_starts)

  if is_unproven { :unproven } else { :meets }
}

// An undetected death isn't late if its run ended before the deadline had passed.
fn is_late(death: Detection, order: Order, deadline_ms: TimeMs) -> Bool {
  match death.detection_ms {
    some(ms) => ms > deadline_ms
    none => death.crashed_at_ms + deadline_ms < order.duration_ms
  }
}

// A node that's seen as dead sooner than a suspicion can time out was doubted before it crashed.
fn had_head_start(death: Detection, order: Order) -> Bool {
  death.first_detection_ms is some(ms) and ms < order.parameters.suspicion_timeout_ms
}

fn has_tried(sweep: Str, trials: [Trial]) -> Bool {
  trials.any(trial => trial.sample.run.order.sweep == sweep and not trial.sample.is_cancelled())
}

// One run, with its real deaths judged against a deadline. A ranking has no room for the deaths
// themselves, so they're judged as each run is read, and only claims can see them after that.
pub type Trial {
  pub readonly sample: Sample,
  pub readonly late_deaths: Size,
  has_undetected_death: Bool,
  all_had_head_starts: Bool,
  deaths: ProofOnly<List<Detection>>,
  pub readonly deadline_ms: ProofOnly<TimeMs>,
}
  claim (@late_deaths > 0) == @shows_undetected_at_deadline()
  claim if @late_deaths == 0 and not @has_undetected_death { @is_detected_in_time() }
  claim @all_had_head_starts == not @has_death_without_head_start()

pub fn Trial.of(take sample: Sample, deaths: List<Detection>, deadline_ms: TimeMs) -> Trial {
  claim identical(result.sample, sample)
  claim result.deaths == deaths and result.deadline_ms == deadline_ms

  order = sample.run.order
  Trial {
    sample,
    late_deaths: deaths.count(death => is_late(death, order, deadline_ms)),
    has_undetected_death: deaths.any(death => death.detection_ms is none),
    all_had_head_starts: deaths.all(death => had_head_start(death, order)),
    deaths: proof_only(deaths),
    deadline_ms: proof_only(deadline_ms),
  }
}

// The rest is for claims, and shares no code with the rules above.

pub spec fn Trial.is_detected_in_time(self) -> Bool {
  every death in @deaths { death.detection_ms is some(ms) and ms <= @deadline_ms }
}

// Whether the run had a moment at the deadline of one of its deaths, with that death undetected.
pub spec fn Trial.shows_undetected_at_deadline(self) -> Bool {
  any death in @deaths {
    if death.detection_ms is some(ms) {
      ms > @deadline_ms
    } else {
      death.crashed_at_ms + @deadline_ms < @sample.run.order.duration_ms
    }
  }
}

pub spec fn Trial.has_death_without_head_start(self) -> Bool {
  any death in @deaths {
    if death.first_detection_ms is some(ms) {
      ms >= @sample.run.order.parameters.suspicion_timeout_ms
    }
  }
}
