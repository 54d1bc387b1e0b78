import ./samples { backend, day, mobile, name }

// Ada, who applied for both jobs on day 1.
fn applicant() -> Candidate {
  var ada = Candidate.new(name("ada"))
  ada.apply(Frozen.of(backend()), day(1))
  ada.apply(Frozen.of(mobile()), day(1))
  ada
}

fn Candidate.statuses(self) -> List<Status> { @applications.map(application => application.status) }

test "a person has one open application for a job, and may apply again after withdrawing" {
  var ada = applicant()
  expect ada.apply(Frozen.of(backend()), day(2)) fails :already_applied
  ada.withdraw(name("backend"), day(2))
  expect ada.withdraw(name("backend"), day(2)) fails :no_open_application
  ada.apply(Frozen.of(backend()), day(2))
  expect ada.statuses() == [:withdrawn, :in_progress, :in_progress]
}

test "a rejection bars every job until its waiting period ends" {
  var ada = applicant()
  ada.withdraw(name("mobile"), day(2))
  ada.reject(name("backend"), day(2))
  job = Frozen.of(if each(true, false) { backend() } else { mobile() })
  wait = Wait { job: name("backend"), rejected: day(2), days: 20 }
  expect ada.wait(day(2)) == wait and wait.ends() == day(22)
  expect ada.apply(job, day(each(2, 21))) fails :waiting(_)
  ada.apply(job, day(22))
}

test "a rejection leaves other applications open" {
  var ada = applicant()
  ada.reject(name("backend"), day(2))
  expect ada.statuses() == [:rejected, :in_progress]
}

test "of two waiting periods, the one that ends last is reported" {
  for (second, ends) in [(3, 22), (20, 25)] {
    var ada = applicant()
    ada.reject(name("backend"), day(2))
    ada.reject(name("mobile"), day(second))
    expect ada.wait(day(second))?.ends() == day(ends)
  }
}

test "a waiting period can be no days, or outlast the calendar" {
  for days in [0, Int.max_value()] {
    var ada = Candidate.new(name("ada"))
    ada.apply(Frozen.of(Job { ..mobile(), wait_days: days }), day(1))
    ada.reject(name("mobile"), day(1))
    expect ada.wait(day(1)).map(wait => "{wait}")
      == if days == 0 {
        none
      } else {
        "was rejected for mobile on 2027-01-01, and has to wait for 9223372036854775807 days"
      }
  }
}

test "closing a job starts no waiting period, and leaves a rejection's running" {
  var ada = applicant()
  ada.close_job(name("backend"), day(2))
  expect ada.reject(name("backend"), day(2)) fails :no_open_application
  expect ada.wait(day(2)) is none
  ada.reject(name("mobile"), day(3))
  ada.close_job(name("mobile"), day(3))
  expect ada.statuses() == [:job_closed, :rejected] and ada.wait(day(3)) is not none
}
