// The tests behind the rules about rounds in `State.rules`. Each compares the State before a change
// with the State after it.
import ./deadline_rules
import ./state { State }

pub fn only_facilitators_run(before: State, after: State, user_id: Str, now: Moment) -> Bool {
  after.rounds.all_changes(before.rounds, (round_id, old_round, new_round) => {
    round = old_round else new_round else return true
    stays_in_team = new_round is none or new_round?.team_id == round.team_id
    is_facilitator = before.role_in(round.team_id, user_id) == :facilitator
    stays_in_team
      and (is_facilitator or deadline_rules.follows_deadline(before, round_id, new_round, now))
  })
}

pub fn stages_go_forward(before: State, after: State) -> Bool {
  after.rounds.all_changes(before.rounds, (_, old_round, new_round) => {
    match (old_round?.stage, new_round?.stage) {
      (none, some(:nominating)) | (some(:nominating), none) => true
      (some(:nominating), some(:answering(_))) => true
      (some(:answering(_)), some(:closed(_))) => true
      (old_stage, new_stage) => old_stage == new_stage
    }
  })
}

pub fn nominations_are_respected(before: State, after: State, user_id: Str) -> Bool {
  after.nominations.all_changes(before.nominations, (key, old_row, new_row) => {
    round = before.rounds.get(key.0) else return false
    role = before.role_in(round.team_id, user_id) else return false
    nominator_id = old_row?.nominator_id else user_id
    round.stage is :nominating
      and (new_row is none or new_row?.nominator_id == nominator_id)
      and (nominator_id == user_id or role is :facilitator)
  })
}

pub fn opening_deletes_nominations(before: State, after: State) -> Bool {
  after.rounds.all_changes(before.rounds, (round_id, old_round, new_round) => {
    has_moved_on = old_round?.stage == :nominating and new_round?.stage != :nominating
    not has_moved_on or after.nominations.count_under(round_id) == 0
  })
}

pub fn ballots_are_respected(before: State, after: State, user_id: Str) -> Bool {
  after.ballots.all_changes(before.ballots, (key, _, new_ballot) => {
    (round_id, voter_id) = key
    round = before.rounds.get(round_id) else return false
    :answering(survey) = round.stage else return false

    // `only_facilitators_run` says who may close it.
    if after.rounds.get(round_id)?.stage is some(:closed(_)) { return new_ballot is none }
    if before.role_in(round.team_id, user_id) is none { return false }
    voter_id == user_id and new_ballot?.owner == user_id and survey.asked_ids.has(user_id)
  })
}

// Five is written out, so that a slip in `min_responses` would break this rule.
pub fn results_take_five_responses(before: State, after: State) -> Bool {
  after.rounds.all_changes(before.rounds, (round_id, old_round, new_round) => {
    some(:closed(closing)) = new_round?.stage else return true
    old_round?.stage == new_round?.stage
      or closing.findings.is_empty()
      or before.ballots.count_under(round_id) >= 5
  })
}

pub fn closing_deletes_ballots(before: State, after: State) -> Bool {
  after.rounds.all_changes(before.rounds, (round_id, _, new_round) => {
    new_round?.stage is not some(:closed(_)) or after.ballots.count_under(round_id) == 0
  })
}

pub fn only_facilitators_decide(before: State, after: State, user_id: Str) -> Bool {
  after.decisions.all_changes(before.decisions, (key, _, _) => {
    (round_id, position) = key
    round = before.rounds.get(round_id) else return false
    round.has_result_at(position) and before.role_in(round.team_id, user_id) == :facilitator
  })
}
