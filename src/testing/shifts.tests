// Generated shifts on three heads, and a plain model of the actions that they should be listed as.
import ./bench { Bench, backflush, rinse, shot }

pub table Job | printed_as: Str | seconds: Int | pulses: Int {
  plain_shot  | "shot"          | 27           | 114
  open_soak   | "shot"          | 41           | 100
  closed_soak | "shot"          | 32           | 100
  ristretto   | "shot"          | 30           | 86
  quick_rinse | "rinse"         | 4            | 64
  clean       | "cleaning"      | 34           | 84
}

pub type Head = Int where 1 <= it <= 3
pub type Delay = Int where 0 <= it <= 40

pub fn perform(edit bench: Bench, job: Job, start: F64, head: Str) {
  match job {
    :plain_shot => bench.run(start, head, shot)
    :open_soak =>
      bench.run(start, head, [:pumped(2.0, 7.0), :unpumped(15.0, 0.0), :pumped(24.0, 1.5)])
    :closed_soak => {
      bench.run(start, head, [:pumped(2.0, 7.0)])
      bench.run(start + 8.0, head, [:pumped(24.0, 1.5)])
    }
    :ristretto => {
      bench.run(start, head, [:pumped(3.0, 7.0)])
      bench.run(start + 8.0, head, [:pumped(22.0, 1.0)])
    }
    :quick_rinse => bench.run(start, head, rinse)
    :clean => for round in 0..3 { bench.run(start + 13.0 * F64(round), head, backflush) }
  }
}

// One job of a shift, in whole seconds.
pub data Done { head: Head, job: Job, start: Int }

pub fn Done.end(self) -> Int { @start + @job.seconds }

// When its valve was open.
pub fn Done.openings(self) -> List<(Int, Int)> {
  match @job {
    :plain_shot | :open_soak | :quick_rinse => [(@start, @end())]
    :closed_soak => [(@start, @start + 2), (@start + 8, @end())]
    :ristretto => [(@start, @start + 3), (@start + 8, @end())]
    :clean => List.filled_by(3, round => (@start + 13 * round, @start + 13 * round + 8))
  }
}

fn Done.wants_pump(self, second: Int) -> Bool {
  is_soaking = @job is :open_soak and 2 <= second - @start < 17
  not is_soaking and @openings().any(((from, to)) => from <= second < to)
}

// An open soak is cleaning if the other heads stall it three times. Its meter stops after 2 s, so
// each pump run of 3 s that ends before its extraction is a stall.
pub fn Done.printed_as(self, shift: [Done]) -> Text {
  if @job is not :open_soak { return @job.printed_as }
  var stalls = 0, pumped = 0
  for second in @start..@start + 17 {
    if shift.any(done => done.wants_pump(second)) {
      pumped += 1
    } else {
      if pumped >= 3 { stalls += 1 }
      pumped = 0
    }
  }

  if stalls >= 3 { "cleaning" } else { "shot" }
}

pub data Listed { head: Head, kind: Text, start: Int, end: Int, pulses: Int }

// Each job is one action, except that a head's cleaning goes on after a rest of up to 30 s.
pub fn modeled_actions(shift: [Done]) -> List<Listed> {
  var all = List<Listed>()
  for done in shift {
    kind = done.printed_as(shift)
    if edit all.last_where(listed => listed.head == done.head) is some(last)
        and last.kind == "cleaning"
        and kind == "cleaning"
        and done.start - last.end <= 30 {
      last.end = done.end()
      last.pulses += done.job.pulses
    } else {
      all.push(Listed {
        head: done.head,
        kind,
        start: done.start,
        end: done.end(),
        pulses: done.job.pulses,
      })
    }
  }

  all
}

// Does each job once its head is free, and has waited for the delay.
pub fn work(edit bench: Bench, jobs: [(Head, Delay, Job)]) -> List<Done> {
  var free_at = [0; 4], shift = List<Done>()
  for (head, delay, job) in jobs {
    done = Done { head, job, start: free_at[head] + delay }
    perform(edit bench, job, F64(done.start), "head{head}")
    free_at[head] = done.end() + if job is :clean { 31 } else { 1 }
    shift.push(done)
  }

  shift
}

pub type Jobs = List<(Head, Delay, Job)> where it.size <= 12
