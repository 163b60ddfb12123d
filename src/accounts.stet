// Staff accounts. Nobody signs up: the office adds each clerk and crew.
import error
import json { Json }
import server/account
import server/http { Anyone, Created, NoLimit, Request, Response, SignedIn, Staff }
import server/members { Member }
import server/verbs { Verbs }
import ./state { database, State }
import ./town { Code, Job }

pub fn add_routes(edit router: http.Router<Text>) {
  router.write("POST /logout", log_out)
  router.read("GET /staff", list)
  router.write("DELETE /staff/:id", dismiss)

  // These hash a password, so they get a longer time limit.
  router.with(members.slow, group => {
    group.write("POST /login", log_in)
    group.write("POST /password", change_password)
    group.write("POST /staff", add)
  })
}

// server/members limits the rate of logins itself.
fn log_in(_: Anyone<NoLimit>, request: Request) -> Response {
  members.log_in_by_name(request, database)
}

fn log_out(caller: SignedIn<Text>, request: Request) -> Response {
  members.log_out(request, caller, database)
}

data PasswordForm is Json { old_password: account.Password, new_password: account.Password }

fn change_password(caller: SignedIn<Text>, request: Request, form: PasswordForm) -> Response {
  members.new_password(
    request,
    caller,
    form.old_password,
    form.new_password,
    database,
    (_, member) => member.to_response(),
  )
}

type JobName = clerk | crew
data StaffForm is Json { name: Text, password: Text, job: JobName, ward: Code? }
data StaffView is Json { id: Text, name: Text, job: JobName, ward: Text? }
data StaffList is Json { staff: List<StaffView> }

fn view(id: Str, name: Str, job: Job) -> StaffView {
  match job {
    :clerk(ward) => StaffView { id, name, job: :clerk, ward }
    :crew => StaffView { id, name, job: :crew, ward: none }
  }
}

fn StaffForm.to_job(self) -> Job {
  match (@job, @ward) {
    (:clerk, some(ward)) => :clerk(ward)
    (:crew, none) => :crew
    else => fail error.bad_request("a clerk needs a ward, and a crew has none")
  }
}

fn add(office: Staff<Text>, request: Request, form: StaffForm) -> Response {
  job = form.to_job()
  password = members.hash_password(form.password, database)
  database.write(request, office, (state, tx) => {
    if job is :clerk(ward) { error.check(state.wards.has(ward), "there is no such ward") }
    member = members.add_account(edit tx, form.name, password, database)
    state.jobs.insert(member.id, job)
    Created(view(member.id, member.name, job)).respond()
  })
}

fn list(_: Staff<Text>, request: Request) -> StaffList {
  everyone = database.members().list().items
  database.read(request, state => StaffList {
    staff: everyone.filter_map(
      member => view(member.id, member.name, try state.jobs.get(member.id))
    ),
  })
}

// What they entered or reported stays, under their id.
fn dismiss(office: Staff<Text>, request: Request, id: Str) -> Response {
  database.write(request, office, (state, tx) => {
    _ = error.found(state.jobs.get(id))
    members.remove_account(edit tx, id, members.as_staff(office), database)
    state.jobs.remove(id)
    http.empty(204)
  })
}
