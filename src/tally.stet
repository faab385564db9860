// Says how many towers make a majority, and counts the votes on one request.
import ./messages { TowerId }

pub fn majority_of(tower_count: Size) -> Int { tower_count / 2 + 1 }

// `has_voted` has an entry for every tower, whether it's up or down, and whatever its group.
pub type Tally { pub readonly has_voted: List<Bool>, pub readonly count: Size }
  // The count is the number of different towers that have voted.
  claim @count == @has_voted.count(voted => voted)

pub fn Tally.new(tower_count: Size) -> Tally {
  claim result.has_voted.size == tower_count and result.count == 0
  claim every voted in result.has_voted { not voted }

  Tally { has_voted: List.filled(tower_count, false), count: 0 }
}

// Returns how many of the votes were repeats.
pub fn Tally.add(edit self, voters: [TowerId]) -> Int {
  claim @has_voted.size == old @has_voted.size
  claim every tower, voted in @has_voted { voted == ((old @has_voted)[tower] or voters.has(tower)) }

  var repeats = 0
  for voter in voters {
    if @has_voted[voter] {
      repeats += 1
    } else {
      @has_voted[voter] = true
      @count += 1
    }
  }

  repeats
}

pub fn Tally.has_majority(self) -> Bool {
  // More towers have voted than haven't.
  claim result == (@has_voted.count(voted => voted) > @has_voted.count(voted => not voted))

  @count >= majority_of(@has_voted.size)
}

// Hearing the same votes again, through any relay, changes nothing. This is here for its claim.
pub fn repeats_change_nothing(take tally: Tally, voters: [TowerId]) -> Bool {
  claim result

  _ = tally.add(voters)
  once = copy tally
  _ = tally.add(voters)
  tally == once
}
