// Generated crowds of forms, whose calls end in any order and in any way.
import ./batch { Batch, Reply }
import ./bench { Bench, Ending }
import ./catalog { Catalog }
import ./form { Form }
import ./report { FullReport }
import ./worker { Call }

pub type Few = Int where 1 <= it <= 8
pub type Headcount = Int where 1 <= it <= 60
pub type Code = Int where 0 <= it <= 2

pub type Step =
  | arrive(code: Code, is_grant: Bool, is_hurried: Bool, cross_check: Bool)
  | end_call(place: u8, Ending)
  | pause(is_long: Bool)

pub type Steps = List<Step> where it.size <= 40

pub type Crowd {
  pub readonly bench: Bench,
  pub readonly forms: List<Form> = [],          // each has its position as its id
  pub readonly down: Set<Text> = Set(),         // the registries whose latest call failed
  pub readonly started: List<List<Text>> = [],  // the calls that started after each step
  catalog: Catalog,
  hurried_deadline: Duration,
  arrival_gap: Duration?,
  deadlines: List<MonotonicTime> = [],
}

// With no `arrival_gap`, forms that arrive in a row are all taken before the worker advances.
pub fn Crowd.new(
  catalog: Catalog,
  hurried_deadline: Duration = 90ms,
  arrival_gap: Duration? = 20ms,
) -> Crowd {
  Crowd { bench: Bench.new(catalog), catalog, hurried_deadline, arrival_gap }
}

// What came of one step.
pub data News { calls: [Call], reports: [FullReport] }

// Takes the steps, and then waits out every deadline. Whatever `check` adds, each form has to get
// one report, on time, and no registry may get too many calls at once.
pub fn Crowd.play(
  edit self,
  steps: [Step],
  form_for: fn(Code) -> Form,
  reply: fn(Batch, Ending) -> Reply,
  check: fn(Crowd, News),
) {
  for step in steps + List.filled(10, Step.pause(true)) {
    time = match step {
      :arrive(code, is_grant, is_hurried, cross_check) => {
        @admit(Form {
          ..form_for(code),
          id: "{@forms.size}",
          purpose: if is_grant { "grant" } else { "permit" },
          deadline: if is_hurried { @hurried_deadline } else { 1s },
          cross_check,
        })

        @arrival_gap else continue
      }
      :end_call(place, ending) => {
        @end_call(place, ending, reply)
        20ms
      }
      :pause(is_long) => if is_long { 100ms } else { 20ms }
    }

    (calls, reports) = (@bench.calls.size, @bench.reports.size)
    @started.push(@bench.wait(time))
    @check_limits_and_deadlines()
    check(self, News { calls: @bench.calls[calls..], reports: @bench.reports[reports..] })
  }

  expect @bench.worker.is_idle() and @bench.reports.size == @forms.size
}

pub fn Crowd.form_of(self, report: FullReport) -> read Form {
  @forms.first_where(form => form.id == report.own.id) else panic("the report is for no form")
}

fn Crowd.admit(edit self, form: Form) {
  @forms.push(form)
  @deadlines.push(@bench.now + form.deadline)
  @bench.accept(form)
}

fn Crowd.end_call(edit self, place: u8, ending: Ending, reply: fn(Batch, Ending) -> Reply) {
  if @bench.calls.is_empty() { return }
  call = @bench.calls.remove(Int(place) % @bench.calls.size)
  @bench.worker.finish_call(call, reply(call.batch, ending), @bench.now)
  name = call.batch.lookup.source.cut('/').0
  if ending is :down | :failed { @down.add(name) } else { @down.swap_remove(name) }
}

fn Crowd.check_limits_and_deadlines(self) {
  for id, registry in @catalog.registries {
    expect @bench.calls.count(call => call.batch.lookup.registry == id)
      <= registry.limits.max_concurrent
  }

  for at, form in @forms {
    count = @bench.reports.count(report => report.own.id == form.id)
    expect count == 1 or (count == 0 and @bench.now < @deadlines[at])
  }
}
