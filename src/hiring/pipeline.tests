import ./evidence { Scorecard }
import ./progress { Step }
import ./samples { backend, card, change, closing, day, filing, mobile, name }

// Ada and Ben applied for backend on day 1.
fn started() -> Pipeline {
  var hiring = Pipeline.new([backend(), mobile()])
  hiring.record(:apply(change("ada", "backend", 1)))
  hiring.record(:apply(change("ben", "backend", 1)))
  hiring
}

test "two jobs can't share an id" {
  expect Pipeline.new([backend(), backend()]) fails DuplicateJob { .. }
}

test "an entry has to be in order, and about a job and an applicant that exist" {
  var hiring = started()
  expect hiring.record(:withdraw(change("ada", "backend", 0))) fails :out_of_order(_)
  expect hiring.record(:apply(change("ada", "sales", 9))) fails :unknown_job(_)
  expect hiring.record(:reject(change("zed", "backend", 9))) fails :no_open_application
  expect hiring.record(filing("zed", card("coding", "ann", 9), 9)) fails :never_applied
  expect hiring.latest == day(1) and hiring.candidates.size == 2
}

test "a job's manager or recruiter can't apply for it, and one who is both is its manager" {
  var hiring = Pipeline.new([backend(), Job { ..mobile(), recruiter: name("max") }])
  expect hiring.record(:apply(change("mona", "backend", 1))) fails :is_manager
  expect hiring.record(:apply(change("rita", "backend", 1))) fails :is_recruiter
  expect hiring.record(:apply(change("max", "mobile", 1))) fails :is_manager
  expect hiring.candidates.is_empty() and hiring.latest is none
}

test "a scorecard has to be for one of the job's skills, and follow its interview" {
  var hiring = started()
  expect hiring.record(filing("ada", card("design", "dee", 2), 2)) fails :unknown_skill(_)
  expect hiring.record(filing("ada", card("coding", "ann", 3), 2)) fails :filed_before_interview
}

test "a scorecard has to be from somebody on a panel for its skill, or its id stays free" {
  var hiring = started()
  corrected = card("coding", "cy", 2, :no)
  mistaken = Scorecard { ..corrected, interviewer: name(each("cyy", "dee", "mona")) }
  expect hiring.record(filing("ada", mistaken, 3)) fails :on_no_panel(_, _)
  hiring.record(filing("ada", corrected, 2))
  expect hiring.candidates[name("ada")].dossier.scorecards == [corrected]
}

test "a scorecard can't be filed again to give it a new date" {
  var hiring = started()
  original = card("coding", "bob", 2)
  hiring.record(filing("ada", original, 2))
  hiring.record(:apply(change("ada", "mobile", 20)))
  again = Scorecard { ..original, job: name("mobile"), date: day(20) }
  expect hiring.record(filing("ada", again, 20)) fails :already_filed(_)
  expect hiring.candidates[name("ada")].dossier.scorecards == [original]
}

test "a rejection's waiting period holds under another spelling, and only for that person" {
  var hiring = started()
  hiring.record(:reject(change("ada", "backend", 2)))
  expect hiring.record(:apply(change(" ADA", "mobile", 3))) fails :waiting(_)
  hiring.record(:apply(change("ben", "mobile", 3)))
}

test "a waiting period holds for a name that's pasted with an odd space or a hidden character" {
  var hiring = started()
  hiring.record(:apply(change("Ada King", "backend", 1)))
  hiring.record(:reject(change("Ada King", "backend", 2)))
  pasted = each("Ada\u{a0}King", "Ada  King", "Ada King\u{200b}", "Ada Ki\u{ad}ng")
  expect hiring.record(:apply(change(pasted, "mobile", 3))) fails :waiting(_)
}

test "a no still counts when its interviewer's name is pasted with a hidden character" {
  var hiring = started()
  hiring.record(:apply(change("ada", "mobile", 1)))
  hiring.record(filing("ada", card("coding", "bob", 2), 2))
  hiring.record(filing("ada", card("coding", "cy\u{200b}", 2, :no), 2))
  hiring.record(filing("ada", Scorecard { ..card("design", "dee", 2), job: name("mobile") }, 2))
  offer = change("ada", "mobile", 3)
  expect hiring.record(:offer(offer)) fails :too_early(Step { action: :find_interviewer(_), .. })
}

test "a closed job's candidates can't be rejected, and may apply elsewhere at once" {
  var hiring = started()
  hiring.record(closing("backend", 2))
  expect hiring.candidates.all((_, candidate) => candidate.applications[0].status == :job_closed)
  expect hiring.record(:reject(change("ada", "backend", 2))) fails :job_closed(_)
  expect hiring.record(:apply(change("zed", "backend", 2))) fails :job_closed(_)
  expect hiring.record(closing("backend", 2)) fails :job_closed(_)
  hiring.record(:apply(change("ada", "mobile", 2)))
}

test "a scorecard that's filed after its job closed supports an offer for another" {
  var hiring = started()
  hiring.record(closing("backend", 2))
  hiring.record(filing("ada", card("coding", "bob", 1), 3))
  hiring.record(:apply(change("ada", "mobile", 3)))
  expect hiring.record(:offer(change("ada", "mobile", 4))) fails :too_early(_)
  hiring.record(filing("ada", Scorecard { ..card("design", "dee", 4), job: name("mobile") }, 4))
  hiring.record(:offer(change("ada", "mobile", 4)))
}
