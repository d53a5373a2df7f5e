// Compares the server with a plain model of one hazard. The model is written from NOTES.md, and
// shares none of the server's counting.
import calls { ExportCall, Seen }
import server/scenarios { TestClient, kill, start }
import ../share/ladder { Step }
import ../share/roles { Role }
import ./account { signed_in }
import ./hazards
import ./helpers { is_accepted, Crew, answers_for, crew_ready_to_adopt, job_for, proposing }
import ./leaders
import ./main { play }
import ./people { seen_account }
import ./records { RemedyText, Verdict }
import ./remedies { Stance }
import ./report { Choice }

pub type Member = ann | bo | cy | wes
pub type RemedyNumber = Int where 1 <= it <= 3

// Olga proposes and adopts, and the manager changes the accounts.
pub type Deed =
  | propose(Step)
  | vote(Member, RemedyNumber, is_yes: Bool)
  | wrong_step(Member, RemedyNumber, Step)
  | adopt(RemedyNumber)                  // with a reason against every step
  | adopt_silent_on(RemedyNumber, Step)  // with one against every other step
  | give(Member, Role)
  | set_disabled(Member, Bool)

// ## The model

pub type Opinion = yes | no | belongs_under(Step)

// A remedy's step, and the latest vote of each person who has cast one. Only a copy has the same
// `words` as another.
data Idea { step: Step, words: Int, votes: [Opinion?; 4] = [none; 4] }

// This starts as `crew_ready_to_adopt` leaves the site.
pub type Model {
  roles: [Role; 4] = [:leader, :leader, :leader, :worker],
  disabled: [Bool; 4] = [false; 4],
  ideas: List<Idea> = [Idea { step: :protection, words: 0, votes: [:yes, :yes, none, none] }],
  adopted: Int? = none,
  voters: List<Member> = [:ann, :bo, :cy],
}

// Returns whether the server should accept the deed.
pub fn Model.apply(edit self, deed: Deed) -> Bool {
  is_open = @adopted is none
  match deed {
    :propose(step) if is_open => @ideas.push(Idea { step, words: @ideas.size })
    :vote(member, number, is_yes)
      if is_open and number <= @ideas.size and @voters.has(member) => @ideas[number - 1].votes[Int(
        member
      )] = if is_yes { :yes } else { :no }
    :wrong_step(member, number, step)
        if is_open and number <= @ideas.size and @voters.has(member) => {
      idea = copy @ideas[number - 1]
      if step == idea.step { return false }
      @ideas[number - 1].votes[Int(member)] = :belongs_under(step)
      if not @ideas.any(it => it.step == step and it.words == idea.words) {
        @ideas.push(Idea { step, words: idea.words })
      }
    }
    :adopt(number) if is_open and number <= @ideas.size and @allows(@ideas[number - 1]) =>
      @adopted = number
    :adopt_silent_on(number, step) => {
      if number <= @ideas.size and @steps_to_explain(number).has(step) { return false }
      return @apply(:adopt(number))
    }
    :give(member, role) => @roles[Int(member)] = role
    :set_disabled(member, is_disabled) => @disabled[Int(member)] = is_disabled
    else => return false
  }

  if is_open { @voters = @leaders() }
  true
}

fn Model.leaders(self) -> List<Member> {
  Member.all.filter(it => @roles[Int(it)] is :leader and not @disabled[Int(it)])
}

fn Model.most_say(self, idea: Idea, is_yes: Bool) -> Bool {
  agreeing = @voters.count(it => idea.votes[Int(it)].map(opinion => opinion is :yes) == is_yes)
  agreeing > @voters.size - agreeing
}

fn Model.allows(self, idea: Idea) -> Bool {
  stronger = @ideas.filter(it => Int(it.step) < Int(idea.step))
  @most_say(idea, true) and stronger.all(it => @most_say(it, false))
}

fn Model.steps_to_explain(self, number: Int) -> List<Step> {
  well_filed = @ideas.filter(idea => {
    not @voters.any(it => idea.votes[Int(it)] is some(:belongs_under(_)))
  })

  Step.all[..Int(@ideas[number - 1].step)].filter(step => not well_filed.any(it => it.step == step))
}

fn Model.front_runner(self) -> Int? {
  for step in Step.all {
    workable = @ideas.find_where(it => it.step == step and @most_say(it, true))
    earliest = @ideas.find_where(it => it.step == step and not @most_say(it, false))
    if (workable else earliest) is some(index) { return index + 1 }
  }

  none
}

// ## What the crew sees

pub data Sight {
  leaders: List<Text>,
  steps: List<Step>,                      // for each remedy
  ballots: List<List<(Text, Opinion?)>>,  // likewise
  front_runner: Int?,
  adopted: Int?,
  explained: List<Step>,  // by the officer
}

pub fn Model.sight(self) -> Sight {
  Sight {
    leaders: @leaders().map(it => Text(it.name)),
    steps: @ideas.map(idea => idea.step),
    ballots: @ideas.map(idea => @voters.map(it => (Text(it.name), idea.votes[Int(it)]))),
    front_runner: @front_runner(),
    adopted: @adopted,
    explained: if @adopted is some(number) { @steps_to_explain(number) } else { [] },
  }
}

pub fn sight_of(reader: TestClient) -> Sight {
  shown = reader.send(Server.report.of_hazard(1))
  Sight {
    leaders: reader.send(Server.leaders.roster()).leaders.map(it => it.name.lower_ascii()),
    steps: shown.remedies.map(remedy => remedy.step),
    ballots: shown.remedies.map(remedy => {
      remedy.ballots.map(it => (it.name.lower_ascii(), it.verdict.map(opinion_of)))
    }),
    front_runner: shown.front_runner?.number,
    adopted: if shown.outcome is :adopted(adoption) { adoption.remedy.number } else { none },
    explained: if shown.outcome is :adopted(adoption) {
      adoption.reasons.map(it => it.step)
    } else {
      []
    },
  }
}

fn opinion_of(verdict: Verdict) -> Opinion {
  match verdict {
    :workable => :yes
    :unworkable(_) => :no
    :wrong_step(step) => :belongs_under(step)
  }
}

// ## Doing a deed on the server

// A call that's ready to send.
pub type Request = plain(TestClient, ExportCall<()>) | proposal(TestClient, ExportCall<Int>)

// Returns the call that an up-to-date page would make.
pub fn request_for(crew: Crew, model: Model, deed: Deed) -> Request {
  match deed {
    :propose(step) => {
      text = RemedyText.of("Idea {model.ideas.size}") else panic("that's a remedy")
      :proposal(crew.olga, proposing(crew.olga, 1, step, text))
    }
    :vote(member, remedy, is_yes) => vote_request(crew, model, member, remedy, verdict_for(is_yes))
    :wrong_step(member, remedy, step) =>
      vote_request(crew, model, member, remedy, :wrong_step(step))
    :adopt(remedy) => adoption_request(crew, remedy, Step.all)
    :adopt_silent_on(remedy, step) =>
      adoption_request(crew, remedy, Step.all.filter(it => it != step))
    :give(member, role) => {
      manager = signed_in("admin")
      :plain(manager, Server.people.set_role(seen_account(manager, member.name), role))
    }
    :set_disabled(member, is_disabled) => {
      manager = signed_in("admin")
      :plain(manager, Server.people.set_disabled(seen_account(manager, member.name), is_disabled))
    }
  }
}

fn adoption_request(crew: Crew, remedy: Int, explained: [Step]) -> Request {
  shown = crew.olga.send(Server.report.of_hazard(1)).remedies.get(remedy - 1)
  choice = shown?.choice else Choice { hazard: 1, remedy, contenders: 0 }
  :plain(
    crew.olga,
    Server.hazards.adopt(Seen.of(choice), answers_for(explained), "", job_for("olga")),
  )
}

fn vote_request(
  crew: Crew,
  model: Model,
  member: Member,
  remedy: Int,
  verdict: Verdict,
) -> Request {
  shown = crew.olga.send(Server.report.of_hazard(1)).remedies.get(remedy - 1)
  ballot = shown?.ballots.first_where(it => it.name.lower_ascii() == member.name)
  stance = Stance { hazard: 1, remedy, votes_cast: ballot?.votes_cast else 0 }

  // Someone who is disabled can only try the session that they had.
  old_session = [crew.ann, crew.bo, crew.cy, crew.wes][Int(member)]
  voter = if model.disabled[Int(member)] { old_session } else { signed_in(member.name) }
  :plain(voter, Server.remedies.vote(Seen.of(stance), verdict))
}

fn verdict_for(is_yes: Bool) -> Verdict {
  if is_yes { :workable } else { :unworkable("No room") }
}

// Returns whether the server accepted it.
pub fn Request.send(self) -> Bool {
  match self {
    :plain(client, call) => is_accepted(client, call)
    :proposal(client, call) => is_accepted(client, call)
  }
}

// Returns the model as these deeds leave it, having checked the server after each.
pub fn take_turns(crew: Crew, deeds: [Deed]) -> Model {
  var model = Model {}
  for deed in deeds {
    was_saved = request_for(crew, model, deed).send()
    expect was_saved == model.apply(deed)
    expect sight_of(crew.olga) == model.sight()
  }

  model
}

type Deeds = List<Deed> where it.size <= 12

// A random deed seldom finds a remedy to act on, so there are three from the start.
test "the server agrees with a plain model, before and after a crash" (
  second: Step,
  third: Step,
  deeds: Deeds,
) with scenarios {
  play(() => {
    crew = crew_ready_to_adopt()
    model = take_turns(crew, [Deed.propose(second), :propose(third)] + deeds)
    kill()
    start([])
    expect sight_of(crew.olga) == model.sight()
  })
}

test "a leader's old vote counts again when they return, but not once a decision is made"
    with scenarios {
  play(() => {
    model = take_turns(crew_ready_to_adopt(), [
      :set_disabled(:bo, true), :adopt(1), :vote(:bo, 1, false), :set_disabled(:bo, false),
      :adopt(1), :give(:ann, :officer), :give(:wes, :leader), :vote(:wes, 1, false),
    ])
    expect model.adopted == 1 and model.voters == [:ann, :bo, :cy]
  })
}
