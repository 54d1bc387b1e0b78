import ./samples { backend, day, mobile, name }

fn coding(interviewer: Str, job: Str = "mobile") -> Seat {
  Seat { job: name(job), skill: name("coding"), interviewer: name(interviewer) }
}

// Which of the first nine days somebody spent on a panel.
fn Panels.days_held(self, seat: Seat) -> List<Int> {
  List.filled_by(9, at => at + 1).filter(on => @was_held(seat, day(on)))
}

test "those whom a job lists are on its panel on every day" {
  panels = Panels.new([backend(), mobile()])
  on = day(each(-700_000, 1, 900_000))
  expect panels.is_held(coding("cy")) and panels.was_held(coding("cy"), on)
  expect not panels.is_held(coding("ann")) and not panels.was_held(coding("ann"), on)
}

test "the days of joining and leaving are included, and those between two spells aren't" {
  var panels = Panels.new([mobile()])
  panels.join(coding("ann"), day(2))
  panels.leave(coding("ann"), day(4))
  expect not panels.is_held(coding("ann"))
  panels.join(coding("ann"), day(8))
  expect panels.is_held(coding("ann")) and panels.days_held(coding("ann")) == [2, 3, 4, 8, 9]
}

test "somebody may join and leave on one day, in either order" {
  var panels = Panels.new([mobile()])
  panels.join(coding("ann"), day(3))
  panels.leave(coding("ann"), day(3))
  panels.leave(coding("cy"), day(3))
  panels.join(coding("cy"), day(3))
  expect panels.days_held(coding("ann")) == [3] and panels.days_held(coding("cy")).size == 9
  expect panels.roster(name("mobile"), name("coding")).keys()
    == [name("bob"), name("ann"), name("cy")]
}

test "nobody joins a panel that they're on, or leaves one that they aren't" {
  var panels = Panels.new([backend(), mobile()])
  expect panels.join(coding("cy"), day(1)) fails :already_on_panel(_, _)
  panels.leave(coding("cy"), day(1))
  expect panels.leave(coding(each("cy", "ann")), day(1)) fails :not_on_panel(_, _)
}

test "somebody is a panelist for a skill until they've left every job's panel for it" {
  var panels = Panels.new([backend(), mobile()])
  panels.leave(coding("bob", "backend"), day(2))
  panels.leave(coding("bob"), day(4))
  expect panels.was_panelist(name("bob"), name("coding"), day(4))
  expect not panels.was_panelist(name("bob"), name("coding"), day(5))
  expect panels.was_ever_panelist(name("bob"), name("coding"))
  expect not panels.was_ever_panelist(name("bob"), name("design"))
}

test "departing ends every seat that's held, and leaves an earlier leaving's date alone" {
  var panels = Panels.new([backend(), mobile()])
  panels.leave(coding("bob"), day(2))
  panels.depart(name("bob"), day(4))
  expect panels.days_held(coding("bob")) == [1, 2]
  expect panels.days_held(coding("bob", "backend")) == [1, 2, 3, 4]
  expect not panels.was_panelist(name("bob"), name("teamwork"), day(5))
  expect panels.is_held(coding("cy")) and not panels.is_on_any(name("bob"))
  expect panels.depart(name(each("bob", "zed")), day(4)) fails :not_on_any_panel(_)
}

test "an absence lasts through the day before its end, and replaces any earlier one" {
  var panels = Panels.new([mobile()])
  panels.go_away(name("cy"), day(900_000), day(2))
  panels.go_away(name("cy"), day(5), day(3))
  expect panels.is_away(name("cy"), day(each(3, 4))) and not panels.is_away(name("cy"), day(5))
  panels.go_away(name("cy"), day(4), day(4))
  expect not panels.is_away(name("cy"), day(4)) and panels.away(day(4)).is_empty()
}

test "an absence outlasts leaving and joining, but not departing" {
  var panels = Panels.new([mobile()])
  panels.go_away(name("cy"), day(9), day(1))
  panels.leave(coding("cy"), day(2))
  expect panels.away(day(2)) == [Away { interviewer: name("cy"), back: day(9) }]
  panels.join(coding("cy"), day(3))
  expect panels.is_away(name("cy"), day(3))
  panels.depart(name("cy"), day(4))
  panels.join(coding("cy"), day(4))
  expect not panels.is_away(name("cy"), day(4))
}
