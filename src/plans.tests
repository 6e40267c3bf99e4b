import sim
import tasks

const staff = TxId(1)
const ann = TxId(2)

fn dental_plan() -> Plan {
  var plan = Plan()
  plan.write(staff, Details { description: "Dental" })
  plan.commit(staff, Set(), 1)
  plan
}

test "a stamp outlasts an edit, whichever came first and however the edit ends" {
  var plan = dental_plan()
  is_stamped_first = each(true, false)
  if is_stamped_first { plan.restamp(7) }
  plan.write(staff, Details { description: "Dental Plus" })
  if not is_stamped_first { plan.restamp(7) }

  is_committed = each(true, false)
  if is_committed { plan.commit(staff, Set(), 2) } else { plan.roll_back(staff, Set()) }
  expect plan.stamp() == 7
  expect plan.details(:latest)?.description == if is_committed { "Dental Plus" } else { "Dental" }
}

test "a sign-up is private until it's committed" {
  var plan = dental_plan()
  plan.write_signup(ann, "ann", true)
  expect plan.has_signup("ann", :own(ann)) and plan.count_signups(:latest) == 0

  plan.commit(ann, Set.of(["ann"]), 2)
  expect plan.count_signups(:latest) == 1 and plan.count_signups(:as_of(1)) == 0
}

// Nothing here takes a lock, as if the locks had failed.
fn commit_signup_and_delete(is_signup_first: Bool) {
  var plan = dental_plan()
  plan.write_signup(ann, "ann", true)
  plan.write(staff, none)
  if is_signup_first { plan.commit(ann, Set.of(["ann"]), 2) }
  plan.commit(staff, Set(), 3)
  if not is_signup_first { plan.commit(ann, Set.of(["ann"]), 4) }
}

test "a commit stops rather than leave a sign-up without its plan" {
  sim.allow_panics(1)
  is_signup_first = each(true, false)
  expect tasks.isolated(() => commit_signup_and_delete(is_signup_first)) fails tasks.StopReport {
    ..,
  }
}
