// Why a timeline's stakes on a node stand for the claims that the facts put there.
part of timeline

// Whether these are the timeline's stakes on a node in a second, in any order.
pub spec fn Timeline.has_stakes(self, stakes: [Stake], node: Int, second: Int) -> Bool {
  every stake: Stake {
    stakes.count_of(stake) == copies(@claims, stake, node, second)
  }
}

// The node's stakes aren't those of the second before, or else the period begins or ends here.
pub spec fn Timeline.changes(self, node: Int, second: Int) -> Bool {
  second <= @period.from or second >= @period.to or any stake: Stake {
    copies(@claims, stake, node, second - 1) != copies(@claims, stake, node, second)
  }
}

pub proof fn Timeline.an_end_is_a_change(self, facts: Facts, index: Size, node: Int, second: Int) {
  require @is_true_to(facts), index < @claims.size, @claims[index].nodes.has(node)
  require second == @claims[index].period.from or second == @claims[index].period.to
  claim @changes(node, second)

  if @period.from < second < @period.to {
    ours = @claims[index]
    (inside, outside) = if second == ours.period.from {
      (second, second - 1)
    } else {
      (second - 1, second)
    }

    prove @lays_truly(ours.stake, facts)
    prove copies(@claims.without(index), ours.stake, node, inside) == 0

    prove copies(@claims.without(index), ours.stake, node, outside) == 0
  }
}

// Each claim has one stake, and stakes are ranked as their claims are.
proof fn stakes_rank_as_claims(timeline: Timeline, facts: Facts, a: Stake, b: Stake) {
  require timeline.is_true_to(facts)
  claim if timeline.claim_for(a) is some(one) and timeline.claim_for(b) is some(other) {
    (a == b) == (one == other) and a.outranks(b) == one.outranks(other, facts)
  }
}

proof fn claim_has_a_stake(
  timeline: Timeline,
  facts: Facts,
  named: Claim,
  node: NodeId,
  second: Second,
) {
  require timeline.is_true_to(facts), timeline.period.has(second), named.is_on(facts, node, second)
  claim any stake: Stake { timeline.claim_for(stake) == some(named) }

  match named {
    :failure => prove timeline.claim_for(:failure) == some(named)
    :job(name) => {
      prove timeline.jobs.find_where(each => each.name == name) is some(number)
        and timeline.claim_for(:job(number)) == some(named)
    }
    :reservation(name) => prove timeline.reservations.find(name) is some(number) and timeline.claim_for(:reservation(number)) == some(named)
    :hold(name) => prove timeline.holds.find_where(each => each.reservation == name) is some(number) and timeline.claim_for(:hold(number)) == some(named)
  }
}

pub proof fn Timeline.stakes_are_the_claims(
  self,
  facts: Facts,
  stakes: List<Stake>,
  node: NodeId,
  second: Second,
) {
  require @is_true_to(facts), @period.has(second), @has_stakes(stakes, node, second)
  claim every stake in stakes {
    @claim_for(stake) is some(named) and named.is_on(facts, node, second)
  }

  claim every named: Claim {
    if named.is_on(facts, node, second) {
      any stake in stakes { @claim_for(stake) == some(named) }
    }
  } by {
    claim_has_a_stake(self, facts, named, node, second)
  }

  claim stakes.all_distinct(stake => stake)

  prove every j in 0..stakes.size {
    every i in 0..j { stakes[i] != stakes[j] }
  }
}

pub proof fn Timeline.stakes_are_judged_truly(
  self,
  facts: Facts,
  stakes: List<Stake>,
  node: NodeId,
  second: Second,
) {
  require @is_true_to(facts), @period.has(second), @has_stakes(stakes, node, second)
  claim counted(facts, node, second)
    == if winner(stakes) is some(stake) { @claim_for(stake) } else { none }
  claim if winner(stakes) is some(stake) { @claim_for(stake) is not none }
  claim is_conflict(stakes) == is_conflicted(facts, node, second)

  @stakes_are_the_claims(facts, stakes, node, second)
  prove every a in stakes {
    every b in stakes {
      @claim_for(a) is some(one)
        and @claim_for(b) is some(other)
        and (a == b) == (one == other)
        and a.outranks(b) == one.outranks(other, facts)
        and one.conflicts_with(other) == (a != b and not may_share(a, b))
    }
  } by {
    stakes_rank_as_claims(self, facts, a, b)
  }
}
