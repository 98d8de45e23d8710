// Small random changes to a timetable.
import random { Rng }
import ./plant { Blower, Minute, Minutes, minutes_per_day }
import ./timetable { Run, Timetable, always_on, never_on }

// A run that's being changed. It may start before midnight, or be too short to keep.
data Span { start: Int, end: Int }

// Changes that add or remove a run seldom help, so they're drawn less often.
table Change   | weight: Int {
  resize       | 3
  move_run     | 3
  move_rest    | 2
  move_several | 2
  trade        | 4
  split        | 1
  join         | 1
  add          | 1
  drop         | 1
}

const changes: List<Change> = Change.all.flat_map(change => List.filled(change.weight, change))

// Room to work in, so that only a variation that's kept needs memory of its own.
pub type Scratch { spans: List<Span> = [], varied: Timetable = never_on() }

pub fn Scratch.new() -> Scratch { Scratch {} }

// Returns none if the changes that were drawn break the blower's minimums, or come to nothing.
pub fn vary(
  timetable: Timetable,
  blower: Blower,
  edit rng: Rng,
  edit scratch: Scratch,
) -> Timetable? {
  claim if result is some(varied) { varied.keeps_minimums(blower) }

  edit spans = scratch.spans
  spans.clear()
  for run in timetable.runs { spans.push(Span { start: run.start, end: run.end() }) }
  for _ in 0..1 + rng.below(2) {
    if spans.is_empty() {
      start = rng.below(minutes_per_day)
      spans.push(Span { start, end: start + blower.min_run_minutes })
    } else {
      apply(changes[rng.below(changes.size)], edit spans, blower, edit rng)
    }
  }

  edit varied = scratch.varied
  if not fill(edit varied, spans) { return none }
  if varied.keeps_minimums(blower) and varied != timetable { varied } else { none }
}

fn apply(change: Change, edit spans: List<Span>, blower: Blower, edit rng: Rng) {
  require spans.size > 0

  i = rng.below(spans.size)
  next = (i + 1) % spans.size
  next_start = spans[next].start + if next == 0 { minutes_per_day } else { 0 }
  minutes = any_distance(edit rng)
  match change {
    :resize => spans[i].grow(minutes, edit rng)
    :move_run => spans[i].move(minutes)
    :move_rest => {
      spans[i].end += minutes
      spans[next].start += minutes
    }
    :move_several => for j in 0..=rng.below(spans.size) {
      spans[(i + j) % spans.size].move(minutes)
    }
    :trade => {
      spans[i].grow(minutes, edit rng)
      spans[rng.below(spans.size)].grow(-minutes, edit rng)
    }
    :split => {
      cut = between(spans[i].start, spans[i].end, edit rng)
      spans.insert(i + 1, Span { start: cut + blower.min_rest_minutes, end: spans[i].end })
      spans[i].end = cut
    }
    :join => if next != i {
      spans[i].end += spans[next].end - spans[next].start
      _ = spans.remove(next)
    }
    :add => {
      start = between(spans[i].end, next_start, edit rng)
      spans.insert(i + 1, Span { start, end: start + blower.min_run_minutes })
    }
    :drop => _ = spans.remove(i)
  }
}

// Returns up to 128 minutes either way, and usually only a few.
fn any_distance(edit rng: Rng) -> Int {
  minutes = 1 + rng.below(1 << rng.below(8))
  if rng.below(2) == 0 { minutes } else { -minutes }
}

fn between(a: Int, b: Int, edit rng: Rng) -> Int { min(a, b) + rng.below((b - a).abs() + 1) }

fn Span.move(edit self, minutes: Int) {
  @start += minutes
  @end += minutes
}

fn Span.grow(edit self, minutes: Int, edit rng: Rng) {
  if rng.below(2) == 0 { @start -= minutes } else { @end += minutes }
}

// Returns false if a span can't be a run.
fn fill(edit timetable: Timetable, spans: [Span]) -> Bool {
  timetable.runs.clear()
  for span in spans {
    minutes = Minutes.of(span.end - span.start) else return false
    start = Minute.of(span.start) else span.start.floor_mod(minutes_per_day)
    timetable.runs.push(Run(start, minutes))
  }

  timetable.runs.sort_by(run => run.start)
  if timetable.is_always_on() { timetable = always_on() }
  true
}
