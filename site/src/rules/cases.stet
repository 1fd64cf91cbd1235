// The buildings to investigate: eight that hide more and more of their policy, and then a numbered
// tower for every policy that there is.
import ./policy { Policy, Question, all_policies, copies }
import ./schedule { Schedule, trip }

pub const last_story = 8
pub const first_tower = 1000
pub const tower_count = 1536

pub type CaseNumber = Int
  where 1 <= it <= last_story or first_tower <= it < first_tower + tower_count

pub type Case {
  pub readonly key number: CaseNumber,
  pub readonly name: Text,
  pub readonly complaint: Text,
  pub readonly real: Policy,
  // The answers to the other questions are shown to the player from the start.
  pub readonly hidden: List<Question>,
  // The passengers who are already staged when the case is first opened.
  pub readonly opening: Schedule,
}
  claim @hidden.all_distinct(question => question)

pub const stories: List<Case> = [
  Case {
    number: 1,
    name: "The Marlowe Hotel",
    complaint: "The cars wander off the moment I step out, and I swear that one is the favorite.",
    real: Policy { favorite: :jade, parking: :middle },
    hidden: [:favorite, :parking],
    opening: Schedule.of([trip(0, 1, 5), trip(2, 7, 2), trip(5, 3, 7)]),
  },
  Case {
    number: 2,
    name: "Pell & Daughters",
    complaint: "There was a car right there in Haberdashery, and they sent me the other one.",
    real: Policy { dispatch: :least_busy, parking: :lobby },
    hidden: [:dispatch, :favorite],
    opening: Schedule.of([trip(0, 1, 4), trip(1, 7, 3)]),
  },
  Case {
    number: 3,
    name: "St. Odile's Infirmary",
    complaint: "It was one floor away from me. Then it went to the roof.",
    real: Policy {
      dispatch: :zones,
      momentum: :finishes,
      priority: :longest_wait,
      on_the_way: :express,
    },
    hidden: [:momentum, :priority],
    opening: Schedule.of([trip(0, 3, 7), trip(1, 2, 1)]),
  },
  Case {
    number: 4,
    name: "The Evening Courier",
    complaint: "I watched it glide past through the glass. The people inside waved.",
    real: Policy {
      dispatch: :zones,
      momentum: :finishes,
      stop_tie: :lower,
      on_the_way: :same_way,
      parking: :ends,
    },
    hidden: [:stop_tie, :on_the_way, :parking],
    opening: Schedule.of([trip(0, 2, 7), trip(2, 3, 5)]),
  },
  Case {
    number: 5,
    name: "The Bijou Picture Palace",
    complaint: "I was here first. I have been here since the newsreel.",
    real: Policy {
      dispatch: :take_turns,
      favorite: :jade,
      priority: :newest,
      on_the_way: :express,
      parking: :lobby,
    },
    hidden: [:dispatch, :priority, :on_the_way],
    opening: Schedule.of([trip(0, 6, 1), trip(1, 7, 3)]),
  },
  Case {
    number: 6,
    name: "The Grand Meridian",
    complaint: "I asked for the next floor and was given a tour.",
    real: Policy { priority: :farthest, stop_tie: :lower, on_the_way: :same_way, parking: :middle },
    hidden: [:momentum, :priority, :stop_tie, :on_the_way],
    opening: Schedule.of([trip(0, 2, 1), trip(0, 2, 6)]),
  },
  Case {
    number: 7,
    name: "First Provident Trust",
    complaint: "Management assures us that the system is perfectly fair, and won't say to whom.",
    real: Policy {
      dispatch: :least_busy,
      favorite: :jade,
      momentum: :finishes,
      priority: :newest,
      parking: :ends,
    },
    hidden: [:dispatch, :favorite, :momentum, :priority, :parking],
    opening: Schedule.of([trip(0, 5, 3)]),
  },
  Case {
    number: 8,
    name: "The Ministry of Elevators",
    complaint: "Every page of the manual has been blacked out, apart from the page numbers.",
    real: Policy {
      dispatch: :take_turns,
      momentum: :finishes,
      priority: :longest_wait,
      stop_tie: :lower,
      on_the_way: :same_way,
      parking: :lobby,
    },
    hidden: Question.all,
    opening: Schedule(),
  },
]

pub fn numbered(number: CaseNumber) -> Case {
  // Work is saved under the case's number, so no case may answer to another's.
  claim result.number == number

  if number <= last_story { return stories[number - 1] }

  // 953 shares no factor with the count, so each tower gets its own policy, unlike its neighbor's.
  // Shared addresses and saved notebooks depend on it, and on the order of all_policies.
  real = all_policies()[number * 953 % tower_count]
  complaint =
    "Nobody has ever seen the manual for this one. Send the address to a friend, and race."
  Case {
    number,
    name: "Tower {number}",
    complaint,
    real,
    hidden: Question.all,
    opening: Schedule(),
  }
}

// Every policy that agrees with what the player is told at the start.
pub fn Case.suspects(self) -> List<Policy> {
  claim every policy: Policy {
    copies(result, policy) == if @real.agrees_with(policy, @hidden) { 1 } else { 0 }
  }

  @admitted().variations(@hidden)
}

// The given habits, with the plainest in place of those that are hidden. Starting from this, not
// even the order of the suspects can give anything away.
fn Case.admitted(self) -> Policy {
  claim every question: Question {
    result.card(question)
      == if @hidden.has(question) { Policy {}.card(question) } else { @real.card(question) }
  }

  var policy = @real
  for question in @hidden { policy = policy.playing(Policy {}.card(question)) }
  policy
}

pub proof fn same_suspects(one: Case, other: Case) {
  require one.hidden == other.hidden and one.real.agrees_with(other.real, one.hidden)
  claim one.suspects() == other.suspects()

  prove one.admitted() == other.admitted()
}
