// A team for a scene.
import calls { Seen }
import server/scenarios { TestClient }
import ../roster { TeamRole }
import ../teams
import ./accounts { id_of, joined }

// The first of its `people` started it, and is its facilitator. They stay listed if they leave.
pub data Crew { id: Text, people: List<TestClient> }

const names: [Str] = [
  "Ann", "Bo", "Cy", "Di", "Ed", "Flo", "Gus", "Hal", "Ida", "Jo", "Kit", "Lu", "Max", "Ned",
]

// Ann's team, Payments, with that many of those people.
pub fn crew_of(size: Int) -> Crew { crew_from(names[..size].map(name => joined(name))) }

// A team of people who have accounts already.
pub fn crew_from(people: [TestClient], team_name: Str = "Payments") -> Crew {
  crew = Crew { id: people[0].send(Server.teams.start(team_name)), people }
  code = crew.code()
  for person in people[1..] { _ = person.send(Server.roster.join(code)) }
  crew
}

pub fn Crew.person(self, name: Str) -> TestClient {
  @people.first_where(person => person.name == name) else panic("they never joined")
}

pub fn Crew.named(self, wanted: [Str]) -> List<TestClient> { wanted.map(name => @person(name)) }

pub fn Crew.ann(self) -> TestClient { @person("Ann") }
pub fn Crew.bo(self) -> TestClient { @person("Bo") }
pub fn Crew.cy(self) -> TestClient { @person("Cy") }
pub fn Crew.di(self) -> TestClient { @person("Di") }
pub fn Crew.ed(self) -> TestClient { @person("Ed") }
pub fn Crew.flo(self) -> TestClient { @person("Flo") }

// The code in the team's invitation link. Pass another facilitator if the first has gone.
pub fn Crew.code(self, seen_by: TestClient? = none) -> Text {
  roster_seen = (seen_by else @people[0]).send(Server.roster.list(@id))
  roster_seen.invite_code else panic("only a facilitator sees the link")
}

// ## Coming and going

// Returns someone who has just made an account, and joined.
pub fn Crew.add(edit self, name: Str) -> TestClient {
  newcomer = joined(name)
  @admit(newcomer)
  newcomer
}

pub fn Crew.admit(edit self, newcomer: TestClient) {
  _ = newcomer.send(Server.roster.join(@code()))
  @people.push(newcomer)
}

pub fn Crew.promote(self, name: Str) { @set_role(name, :facilitator) }
pub fn Crew.demote(self, name: Str) { @set_role(name, :developer) }

fn Crew.set_role(self, name: Str, role: TeamRole) {
  @people[0].send(Server.roster.set_role(@id, id_of(name), role))
}

pub fn Crew.remove(self, name: Str) { @people[0].send(Server.roster.remove(@id, id_of(name))) }

// The call that leaves a team which has other people.
pub fn leaving(team_id: Str) -> calls.ExportCall<()> {
  Server.roster.leave(team_id, Seen.of(false))
}
