// A job's pressure and mix are readings of the cylinder. They go stale once gas may have left it or
// gone in, and then have to be given again before the next plan.
import ./dialog { Dialog, confirm, say_line }
import ./entry { Figure, enter_analysis, enter_figure }
import ./gas { Pressure, parse_pressure }
import ./job { Job }

// What the console knows to have become of the cylinder since its readings were given. After a yes
// to a bleed-down, the gas may or may not be gone.
pub type Progress = as_entered | bleeding(from: Pressure, to: Pressure) | finished

table is_stale(progress: Progress, figure: Figure) -> Bool {
  :bleeding(_, _) | :pressure         => true
  :finished       | :pressure or :mix => true
  _               | _                 => false
}

table reminder(progress: Progress) -> Text? {
  :as_entered         => none
  :bleeding(from, to) => "You agreed to bleed down from {from} to {to} bar, so read the gauge again."
  :finished           => "That fill is finished, so read the gauge and analyse the cylinder again."
}

// Asks for each stale reading, apart from one that a command has just `given`. There's no default,
// since only the gauge and the analyser can tell.
pub fn with_fresh_readings(
  edit dialog: Dialog,
  job: Job,
  progress: Progress,
  given: Figure?,
) -> Job {
  asks_pressure = is_stale(progress, :pressure) and given != :pressure
  asks_mix = is_stale(progress, :mix) and given != :mix
  if (asks_pressure or asks_mix) and reminder(progress) is some(line) { say_line(line) }

  var fresh = job
  if asks_pressure {
    fresh = enter_figure(edit dialog, fresh, :pressure, default: none)
  }

  if asks_mix {
    fresh = enter_figure(edit dialog, fresh, :mix, default: none)
  }

  fresh
}

// Asks for one figure, with its value as the default. A stale one may not have a default, so it's
// left for `with_fresh_readings`.
pub fn ask_unless_stale(edit dialog: Dialog, job: Job, progress: Progress, figure: Figure) -> Job {
  if is_stale(progress, figure) { return job }
  enter_figure(edit dialog, job, figure, default: figure.value_in(job))
}

// The rest is for claims about a sitting. It goes by what the blender was asked and answered, and
// not by a Progress.

// Whether the pressure has been given since the last yes to a bleed-down.
pub spec fn has_pressure_since_bleed_down() -> Bool {
  after confirm returned true { parse_pressure returned _ }
}

pub spec fn has_pressure_and_mix() -> Bool {
  parse_pressure returned _ and entry.parse_measured_mix returned _
}

// Whether both have been given since the last finished fill, saved or not. The analysis is the last
// of `log`'s questions.
pub spec fn has_pressure_and_mix_since_fill() -> Bool {
  after enter_analysis returned _ { has_pressure_and_mix() }
}

// Whether each reading of the pressure or the mix was either the job's, or was followed by another.
pub spec fn has_latest_pressure_and_mix(job: Job) -> Bool {
  (after parse_pressure returned pressure { pressure == job.pressure or parse_pressure returned _ })
    and (after entry.parse_measured_mix returned mix {
      mix == job.mix or entry.parse_measured_mix returned _
    })
}

// Whether the job has the latest readings, and the earlier job's where none has been given.
pub spec fn is_updated_from(earlier: Job, job: Job) -> Bool {
  has_latest_pressure_and_mix(job)
    and (parse_pressure returned _ or job.pressure == earlier.pressure)
    and (entry.parse_measured_mix returned _ or job.mix == earlier.mix)
}

// Whether each stale reading has been answered, unless a command had already `given` it.
pub spec fn has_stale_readings_answered(progress: Progress, given: Figure?) -> Bool {
  (if is_stale(progress, :pressure) and given != :pressure { parse_pressure returned _ })
    and (if is_stale(progress, :mix) and given != :mix { entry.parse_measured_mix returned _ })
}

// Whether the default for this question could be a stale reading.
pub spec fn asks_for_stale_reading(question: Str) -> Bool {
  is_pressure = question == Figure.pressure.question
  is_mix = question == Figure.mix.question
  (is_pressure and not has_pressure_since_bleed_down())
    or ((is_pressure or is_mix) and not has_pressure_and_mix_since_fill())
}
