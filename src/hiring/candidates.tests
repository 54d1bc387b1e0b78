import ./samples { backend, card, day, mobile, name, starting_panels }

// Ada, who applied for both jobs on day 1.
fn applicant() -> Candidate {
  var ada = Candidate.new(name("ada"))
  ada.apply(Frozen.of(backend()), day(1))
  ada.apply(Frozen.of(mobile()), day(1))
  ada
}

// These tests don't look at which manager or recruiter is named, so both jobs use backend's.
fn staff() -> Staff { backend().first_staff() }

fn Candidate.statuses(self) -> List<Status> { @applications.map(application => application.status) }

test "a person has one open application for a job, and may apply again after withdrawing" {
  var ada = applicant()
  expect ada.apply(Frozen.of(backend()), day(2)) fails :already_applied
  ada.withdraw(name("backend"), day(2))
  expect ada.withdraw(name("backend"), day(2)) fails :no_open_application
  ada.apply(Frozen.of(backend()), day(2))
  expect ada.statuses() == [:withdrawn, :in_progress, :in_progress]
}

test "a rejection bars every job until its waiting period ends" {
  var ada = applicant()
  ada.withdraw(name("mobile"), day(2))
  ada.reject(name("backend"), day(2))
  job = Frozen.of(if each(true, false) { backend() } else { mobile() })
  wait = Wait { job: name("backend"), rejected: day(2), days: 20 }
  expect ada.wait(day(2)) == wait and wait.ends() == day(22)
  expect ada.apply(job, day(each(2, 21))) fails :waiting(_)
  ada.apply(job, day(22))
}

test "a rejection leaves other applications open" {
  var ada = applicant()
  ada.reject(name("backend"), day(2))
  expect ada.statuses() == [:rejected, :in_progress]
}

test "of two waiting periods, the one that ends last is reported" {
  for (second, ends) in [(3, 22), (20, 25)] {
    var ada = applicant()
    ada.reject(name("backend"), day(2))
    ada.reject(name("mobile"), day(second))
    expect ada.wait(day(second))?.ends() == day(ends)
  }
}

test "a waiting period can be no days, or outlast the calendar" {
  for days in [0, Int.max_value()] {
    var ada = Candidate.new(name("ada"))
    ada.apply(Frozen.of(Job { ..mobile(), wait_days: days }), day(1))
    ada.reject(name("mobile"), day(1))
    expect ada.wait(day(1)).map(wait => "{wait}")
      == if days == 0 {
        none
      } else {
        "was rejected for mobile on 2027-01-01, and has to wait for 9223372036854775807 days"
      }
  }
}

test "closing a job starts no waiting period, and leaves a rejection's running" {
  var ada = applicant()
  ada.close_job(name("backend"), day(2))
  expect ada.reject(name("backend"), day(2)) fails :no_open_application
  expect ada.wait(day(2)) is none
  ada.reject(name("mobile"), day(3))
  ada.close_job(name("mobile"), day(3))
  expect ada.statuses() == [:job_closed, :rejected] and ada.wait(day(3)) is not none
}

// Ada on day 5, with every interview for both jobs done, and no debrief yet.
fn interviewed() -> Candidate {
  var ada = applicant()
  ada.file(card("teamwork", "ann", 2))
  ada.file(card("coding", "ann", 3))
  ada.file(card("coding", "bob", 3))
  ada.file(Scorecard { ..card("design", "dee", 5), job: name("mobile") })
  ada
}

test "an offer waits for every interview and debrief, and is made once" {
  var fresh = applicant(), ada = interviewed()
  expect fresh.offer(name("backend"), staff(), starting_panels(), day(5)) fails :too_early(Step {
    action: :interview(_),
    ..,
  })

  expect ada.offer(name("backend"), staff(), starting_panels(), day(5)) fails :too_early(Step {
    action: :debrief,
    ..,
  })

  ada.debrief(name("backend"), name("onsite"), staff(), starting_panels(), day(5))
  ada.offer(name("backend"), staff(), starting_panels(), day(5))
  expect ada.offer(name("backend"), staff(), starting_panels(), day(5)) fails :already_offered
  expect ada.debrief(
    name("backend"),
    name("onsite"),
    staff(),
    starting_panels(),
    day(5),
  ) fails :already_offered
}

test "a debrief needs a stage whose interviews are done" {
  var ada = applicant()
  expect ada.debrief(
    name("backend"),
    name("onsite"),
    staff(),
    starting_panels(),
    day(5),
  ) fails :too_early(_)
  expect ada.debrief(
    name("backend"),
    name("lunch"),
    staff(),
    starting_panels(),
    day(5),
  ) fails :unknown_stage(_)
}

test "a reused scorecard supports an offer until it expires, and the offer outlasts it" {
  var ada = interviewed()
  expect ada.offer(name("mobile"), staff(), starting_panels(), day(14)) fails :too_early(Step {
    action: :interview(_),
    ..,
  })

  ada.offer(name("mobile"), staff(), starting_panels(), day(13))
  expect ada.next_step(ada.applications[1], staff(), starting_panels(), day(99))
    == Step { stage: none, action: :answer_offer, holder: name("ada") }
}

test "a new application reuses the scorecards, but not the debrief" {
  var ada = interviewed()
  ada.debrief(name("backend"), name("onsite"), staff(), starting_panels(), day(5))
  ada.withdraw(name("backend"), day(6))
  ada.apply(Frozen.of(backend()), day(7))
  expect ada.next_step(ada.applications[2], staff(), starting_panels(), day(7))?.action == :debrief
}

test "a scorecard needs an application for its job, even one that has ended" {
  var stranger = Candidate.new(name("zed")), ada = applicant()
  expect stranger.file(card("coding", "bob", 2)) fails :never_applied
  ada.withdraw(name("backend"), day(3))
  ada.file(card("coding", "bob", 2))
  expect ada.next_step(ada.applications[1], staff(), starting_panels(), day(3))?.action
    == :interview(name("design"))
}

test "accepting an offer ends the other applications, with no waiting period" {
  var ada = interviewed()
  expect ada.accept(name("mobile"), day(5)) fails :no_offer
  ada.offer(name("mobile"), staff(), starting_panels(), day(5))
  ada.accept(name("mobile"), day(6))
  expect ada.statuses() == [:hired_elsewhere, :hired] and ada.wait(day(6)) is none
}

test "a hire bars that job for good, and is the reason given even in a waiting period" {
  var ada = interviewed()
  ada.offer(name("mobile"), staff(), starting_panels(), day(5))
  ada.accept(name("mobile"), day(6))
  ada.apply(Frozen.of(backend()), day(7))
  ada.reject(name("backend"), day(7))
  expect ada.apply(Frozen.of(mobile()), day(each(8, 900_000))) fails :already_hired(Date {
    year: 2027,
    month: 1,
    day: 6,
  })
}
