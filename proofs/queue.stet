// Why going through the examples closest first finds just those that may vote.

part of electorate

spec fn Poll.voter_fits<T: Equal + Copy + Owned>(self, voter: Voter) -> Bool {
  voter.example < @examples.size and @fits(@examples[voter.example])
}

// Whether the list has each example once, closest first.
spec fn Poll.is_queue<T: Equal + Copy + Owned>(self, queue: [Voter]) -> Bool {
  (every voter in queue { @is_at_true_distance(voter) })
    and (every at in 0..@examples.size {
      any voter in queue { voter.example == at }
    })
    and are_in_order(queue)
    and every distance: Int {
      @count_closer(distance)
        == queue.count(voter => @voter_fits(voter) and voter.distance < distance)
    }
}

// The examples that fit and are closer than one in the queue have all been seen before it.
proof fn closer_come_first<T: Equal + Copy + Owned>(
  poll: Poll<T>,
  queue: [Voter],
  at: Int,
  voters: [Voter],
) {
  require poll.is_queue(queue), 0 <= at < queue.size, poll.wanted >= 1
  require identical(voters, queue[..at].filter(voter => poll.voter_fits(voter))),
    are_in_order(voters)

  spec distance = queue[at].distance
  spec is_full = voters.size >= poll.wanted and distance > voters[poll.wanted - 1].distance
  claim if is_full {
    every late in queue[at..] { poll.count_closer(late.distance) >= poll.wanted }
  } else {
    poll.count_closer(distance) < poll.wanted
  }

  if is_full {
    prove every late in queue[at..] { poll.count_closer(late.distance) >= poll.wanted } by {
      prove voters[..poll.wanted].count(voter => voter.distance < late.distance) == poll.wanted
      prove voters.count(voter => voter.distance < late.distance) >= poll.wanted
      prove queue[..at].count(voter => poll.voter_fits(voter) and voter.distance < late.distance)
        >= poll.wanted
    }
  } else {
    prove queue[at..].count(voter => poll.voter_fits(voter) and voter.distance < distance) == 0
    prove poll.count_closer(distance) == voters.count(voter => voter.distance < distance)
    if voters.size >= poll.wanted {
      prove voters[poll.wanted - 1..].count(voter => voter.distance < distance) == 0
    }
  }
}

pub proof fn Poll.counts_voters<T: Equal + Copy + Owned>(self, voters: [Voter]) {
  require @has_voters(voters)
  claim voters.size == @count_voters()

  allowed = range_list(0, @examples.size).filter(at => @may_vote(@examples[at]))
  listed = voters.map(voter => Int(voter.example))
  prove every voter in voters { allowed.has(voter.example) } by {
    prove @is_at_true_distance(voter) and @may_vote(@examples[voter.example])
  }

  pigeonhole(voters, voter => Int(voter.example), allowed)
  pigeonhole(allowed, at => at, listed)
}

// If too few examples are closer than some distance to fill the places, they all vote.
proof fn closer_are_voters<T: Equal + Copy + Owned>(poll: Poll<T>, voters: [Voter], voter: Voter) {
  spec distance = voter.distance

  require poll.has_voters(voters), not poll.is_stored(), voters.has(voter)

  claim poll.count_closer(distance) == voters.count(other => other.distance < distance)

  prove poll.count_closer(distance) < poll.wanted
  fitting = range_list(0, poll.examples.size)
    .filter(at => poll.fits(poll.examples[at]) and poll.distance(poll.examples[at]) < distance)
  closer = voters.filter(other => other.distance < distance)
  listed = closer.map(other => Int(other.example))
  prove every other in closer { fitting.has(other.example) } by {
    prove poll.is_at_true_distance(other) and poll.may_vote(poll.examples[other.example])
    prove range_list(0, poll.examples.size)[other.example] == other.example
  }

  prove every at in fitting { listed.has(at) } by {
    prove poll.count_closer(poll.distance(poll.examples[at])) <= poll.count_closer(distance)
    prove poll.may_vote(poll.examples[at])
    prove any other in voters { other.example == at and other.distance < distance }
  }

  prove closer.all_distinct(other => Int(other.example))
  pigeonhole(closer, other => Int(other.example), fitting)
  pigeonhole(fitting, at => at, listed)
}

// A voter keeps its place unless it's farther than the one in the last place.
proof fn keeps_place(voters: [Voter], wanted: Int, distance: Size) {
  require are_in_order(voters), wanted >= 1
  claim (voters.count(other => other.distance < distance) < wanted)
    == (voters.size < wanted or distance <= voters[wanted - 1].distance)
}

// The voters for a smaller number are the first of those for a larger one.
pub proof fn Poll.has_first_voters<T: Equal + Copy + Owned>(
  self,
  chosen: [Voter],
  wanted: VoterCount,
  first: [Voter],
) {
  spec fewer = Poll { ..self, wanted }

  require @has_voters(chosen), wanted <= @wanted, are_first(first, chosen, wanted)

  claim fewer.has_voters(first)

  prove every at, voter in chosen {
    fewer.may_vote(@examples[voter.example]) == (at < first.size)
  } by {
    if not @is_stored() {
      closer_are_voters(self, chosen, voter)
      keeps_place(chosen, wanted, voter.distance)
    }
  }
}
