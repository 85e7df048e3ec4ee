// The helpers that scenes share. Each is called inside `play`, which is in main.tests.
//
// `Server.FILE.NAME(…)` makes the call that the page would. A client's `send` sends it and returns
// the result, or fails as it would on the page. `post_call` returns the whole reply.
import calls { Edit, Seen }
import smtp
import test_tabs { BrowserTab }
import time
import server/scenarios {
  Checkpoint, OutgoingCall, Reply, TestClient, anonymous, as_user, becomes_true, checkpoint, start,
  wait,
}
import ../share/terms { Kind, Terms }
import ./account
import ./applications
import ./files { ApplicantFile }
import ./office { Dossier }
import ./people
import ./referees { Nomination }
import ./reset
import ./roles { Role }
import ./rulings
import ./scholarships
import ./state { Ruling, StatementText, Ticks, UserName, Verdict }
import ./statements { Reference }

// ## People

// Someone is at example.com, unless their name is a whole address.
pub fn address_of(name: Str) -> Text {
  if name.has('@') { name } else { "{name}@example.com" }
}

pub fn joined(name: Str) -> TestClient { joined_as(name, address_of(name)) }

pub fn joined_as(name: UserName, address: Str) -> TestClient {
  since = checkpoint()
  _ = post_join(name, address, none)
  as_user(address.strip_suffix("@example.com") else address)
    .with_login(post_join(name, address, mailed_code(address, since)))
}

pub fn post_join(name: UserName, address: Str, code: Text?) -> Reply {
  anonymous().post_call(Server.account.join(name, address, "a-password", code))
}

// Returns someone whom the admin has invited, and their account's id.
pub fn invited(name: Str, role: Role = :member) -> (TestClient, Text) {
  (admin, since) = (signed_in("admin"), checkpoint())
  admin.send(Server.people.invite(name, "{name}@example.com", role))
  anonymous().send(Server.reset.set_password(mailed_code(name, since), "a-password"))
  (signed_in(name), id_of(admin, name))
}

// A member who is saved with just this spelling, as an earlier release would save anyone. Only
// ADMIN_EMAIL still does, so this restarts the server.
pub fn saved_as(address: Str) -> TestClient {
  start(["ADMIN_EMAIL={address}"])
  admin = signed_in("admin")
  admin.send(Server.people.set_role(id_of(admin, address), :member))
  signed_in(address)
}

// The settings in `play` add an admin, who is `signed_in("admin")`.
pub fn signed_in(name: Str) -> TestClient {
  signing_in = Server.account.sign_in(address_of(name), "a-password")
  as_user(name).with_login(anonymous().post_call(signing_in))
}

pub fn id_of(staff: TestClient, name: Str) -> Text {
  everyone = staff.send(Server.people.list())
  copy (everyone.first_where(it => it.email == address_of(name)) else panic("not listed")).id
}

pub fn join_by_form(tab: BrowserTab, name: Str) {
  tab.click("Create an account")
  tab.type("Email", address_of(name))
  tab.type("Name", name)
  tab.type("Password", "a-password")
  since = checkpoint()
  tab.click("Join")
  tab.type("Code", mailed_code(name, since))
  tab.click("Join")
}

pub fn sign_in_by_form(tab: BrowserTab, name: Str, password: Str) {
  tab.type("Email", address_of(name))
  tab.type("Password", password)
  tab.click("Sign in")
}

// ## Files

// A scene starts on March 1, so this is open for another 30 days.
pub const usual_terms = Terms {
  title: "Harbor Scholarship",
  summary: "$5,000 toward a first year of college.",
  deadline: time.Date { year: 2027, month: 3, day: 31 },
  kinds: [
    Kind { id: 1, name: "Teacher", hint: "Taught the applicant in the last two years" },
    Kind { id: 2, name: "Employer", hint: "Supervised their paid work" },
    Kind { id: 3, name: "Community member", hint: "Knows them through a club or volunteering" },
  ],
}

// One teacher's statement is enough for this one.
pub const dock_terms = Terms {
  ..usual_terms,
  title: "Dock",
  kinds: [Kind { id: 1, name: "Teacher" }],
}

pub fn april(day: Int) -> time.Date { time.Date.of(2027, 4, day) else never }

// One applicant's file, and an admin.
pub data Scene { office: TestClient, scholarship_id: Text, applicant: TestClient, file_id: Text }

// Most scenes start here, with Ann's empty file.
pub fn ann_has_applied(terms: Terms = usual_terms) -> Scene {
  new_file(signed_in("admin"), joined("ann"), terms)
}

// The office adds a scholarship, and this person applies for it.
pub fn new_file(office: TestClient, applicant: TestClient, terms: Terms = usual_terms) -> Scene {
  scholarship_id = office.send(Server.scholarships.add(terms))
  file_id = applicant.send(Server.applications.start(scholarship_id))
  Scene { office, scholarship_id, applicant, file_id }
}

// This person's file, for the same scholarship.
pub fn also_applies(scene: Scene, applicant: TestClient) -> Scene {
  file_id = applicant.send(Server.applications.start(scene.scholarship_id))
  Scene { ..scene, applicant, file_id }
}

pub fn Scene.file(self) -> ApplicantFile { @applicant.send(Server.applications.one(@file_id)) }

pub fn Scene.set_terms(self, terms: Terms) {
  saved = @office.send(Server.scholarships.one(@scholarship_id)).terms
  _ = @office.send(Server.scholarships.update(@scholarship_id, Edit.of(saved, terms)))
}

// This brings the deadline forward first, so that nobody's session ends during the wait.
pub fn Scene.pass_deadline(self) {
  @set_terms(Terms { ..usual_terms, deadline: time.Date { year: 2027, month: 3, day: 1 } })
  wait(27h)
}

// ## Referees

pub fn nomination_of(name: Str, asked_as: Str = "Teacher") -> Nomination {
  Nomination { name, email: address_of(name), asked_as }
}

// The applicant asks this person. Returns the request's id.
pub fn asks(scene: Scene, name: Str, asked_as: Str = "Teacher") -> Text {
  scene.applicant.send(Server.referees.ask(scene.file_id, nomination_of(name, asked_as)))
  copy (scene.file().referees.first_where(referee => referee.name == name) else never).id
}

// The applicant asks this person, who sends a statement. They join first, unless you pass
// their `client`. Returns them and the request's id.
pub fn writes(
  scene: Scene,
  name: Str,
  ticks: Ticks,
  text: StatementText? = none,
  client: TestClient? = none,
) -> (TestClient, Text) {
  (referee, id) = (client else joined(name), asks(scene, name, ticks[0]))
  reference = Reference { ticks, text: text else "In confidence, from {name}." }
  referee.send(Server.statements.send(id, reference))
  (referee, id)
}

pub fn revise_to(referee: TestClient, id: Str, reference: Reference) {
  saved = referee.send(Server.statements.sent(id)) else never
  _ = referee.send(Server.statements.revise(id, Edit.of(saved, reference)))
}

pub const as_teacher = Reference { ticks: ["Teacher"], text: "Ann is a fine student." }

// ## A complete file

// Ann's file is complete, and Dana is staff. `toms`, `eves` and `cals` are their requests' ids.
pub data Case {
  scene: Scene,
  dana: TestClient,
  tom: TestClient,
  toms: Text,
  eve: TestClient,
  eves: Text,
  cal: TestClient,
  cals: Text,
}

// Eve has to count as the employer, and the three aren't asked in the order of the requirements.
pub fn usual_case() -> Case {
  completed(ann_has_applied(), [
    ("cal", ["Community member"], none),
    ("eve", ["Teacher", "Employer"], none),
    ("tom", ["Teacher"], none),
  ])
}

// Tom, Eve and Cal write in the order given, each with these ticks and any words of their own.
pub fn completed(scene: Scene, references: List<(Text, Ticks, StatementText?)>) -> Case {
  written = Map.of(references, ((name, ticks, text)) => (name, writes(scene, name, ticks, text)))
  [(tom, toms), (eve, eves), (cal, cals)] =
    ["tom", "eve", "cal"].map(name => copy written.get(name) else never) else never
  Case { scene, dana: invited("dana", :staff).0, tom, toms, eve, eves, cal, cals }
}

pub const usual_reason = "She is Ann's aunt"

pub fn Case.rules(self, ruler: TestClient, ruling: Ruling) {
  ruler.send(Server.rulings.make(@scene.file_id, ruling, usual_reason))
}

pub fn Case.dana_rules(self, request_id: Text, verdict: Verdict) {
  @rules(@dana, :on_statement(request_id, verdict))
}

pub fn Case.dana_reads(self) {
  @dana.send(Server.office.mark_read(@scene.file_id, Seen.of(@dossier().version)))
}

pub fn Case.dossier(self) -> Dossier { @dana.send(Server.office.dossier(@scene.file_id)) }

// ## Mail

// Whom the relay has been given mail for, in order. This waits just a second, so that a test of a
// limit can call it after every move.
pub fn recipients(since: Checkpoint) -> List<Text> {
  wait(1s)
  since.outgoing_calls("MAIL").map(call => Text(call.text.words().list()[1]))
}

// The mails to this person, once there has been time for them all to go.
pub fn mails_to(name: Str, since: Checkpoint) -> List<OutgoingCall> {
  wait(20s)
  since.outgoing_calls("MAIL {address_of(name)}")
}

pub fn last_mail_to(name: Str, since: Checkpoint) -> Text {
  copy (mails_to(name, since).last() else panic("no mail came")).body
}

// Every mail that `act` causes, all of which have to be to this person.
pub fn mails_caused(to: Str = "ann", act: fn()) -> List<OutgoingCall> {
  wait(20s)  // so that earlier mail has gone
  since = checkpoint()
  act()
  mails = mails_to(to, since)
  expect mails.size == since.outgoing_calls("MAIL").size
  mails
}

// Returns the code in the newest mail to them, which starts with that or with a link that ends in
// it.
pub fn mailed_code(name: Str, since: Checkpoint) -> Text {
  address = smtp.Address.parse_international(address_of(name).lower_ascii()) else never
  to_them: Text = "MAIL {address.with_ascii_domain().as_str()}"
  expect becomes_true(20s, () => not since.outgoing_calls(to_them).is_empty())
  line = copy (since.outgoing_calls(to_them).last() else never).body.lines()[0]
  Text(line.cut('#').1 else line)
}
