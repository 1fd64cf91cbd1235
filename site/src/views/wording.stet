// What the questions and the cards say. rules/rulebook.stet holds the controller to these words.
import icons
import ../rules/dossier { Help }
import ../rules/policy { Card, Question }

pub data Asking { label: Str, question: Str, tip: Str }

pub table asking(question: Question) -> Asking {
  :dispatch   => Asking {
    label: "Which car",
    question: "Which car is given a new call?",
    tip: "Lure one car to the far end or keep it busy, and then call right beside it.",
  }
  :favorite   => Asking {
    label: "Tied cars",
    question: "If the cars tie for a call, which one goes?",
    tip: "Floor 4 is exactly halfway between the cars at tick 0.",
  }
  :momentum   => Asking {
    label: "Direction",
    question: "After a stop, will a car turn around?",
    tip: "Give a moving car one stop ahead of it, and a more tempting one behind.",
  }
  :priority   => Asking {
    label: "Next stop",
    question: "Which of its stops does a car choose next?",
    tip: "Give one car several stops at once, where the nearest is neither the oldest nor the newest.",
  }
  :stop_tie   => Asking {
    label: "Tied stops",
    question: "If two stops are equally good, which one wins?",
    tip: "Have one idle car called from just above and just below, in the same tick.",
  }
  :on_the_way => Asking {
    label: "On the way",
    question: "Once it has set out, who will a car stop for?",
    tip: "Send a car on a long trip, and then put a call in its path. Try both directions.",
  }
  :parking    => Asking {
    label: "Waiting",
    question: "Where does a car wait once its work is done?",
    tip: "Give each car a job, and watch to the very end.",
  }
}

pub data Face { title: Str, text: Str, icon: icons.Drawing }

fn face(icon: icons.Drawing, title: Str, text: Str) -> Face { Face { title, text, icon } }

pub table face_of(card: Card) -> Face {
  :dispatch(:closest)      => face(icons.ruler, "Closest car", "The one that's fewer floors away, busy or not.")
  :dispatch(:least_busy)   => face(icons.scale, "Lighter load", "The one with fewer people to fetch or deliver.")
  :dispatch(:take_turns)   => face(icons.repeat, "Take turns", "The one that didn't get the last call. The first is a tie.")
  :dispatch(:zones)        => face(icons.rows_2, "Own turf", "Amber has floors 1 to 3, and Jade 5 to 7. Floor 4 is a tie.")
  :favorite(:amber)        => face(icons.arrow_big_left, "Amber first", "Ties go to Amber, the car on the left.")
  :favorite(:jade)         => face(icons.arrow_big_right, "Jade first", "Ties go to Jade, the car on the right.")
  :momentum(:finishes)     => face(icons.chevrons_up, "Finishes its run", "It won't choose a stop behind it while it has one ahead.")
  :momentum(:turns)        => face(icons.arrow_up_down, "Turns on a dime", "Stops behind it count just as much as stops ahead.")
  :priority(:nearest)      => face(icons.magnet, "Nearest stop", "The one that's the fewest floors away.")
  :priority(:longest_wait) => face(icons.hourglass, "Longest wait", "The stop of whoever called first, aboard or not.")
  :priority(:newest)       => face(icons.bell_ring, "Latest bell", "The stop of whoever called last, aboard or not.")
  :priority(:farthest)     => face(icons.telescope, "Scenic route", "The one that's the most floors away.")
  :stop_tie(:higher)       => face(icons.arrow_big_up, "Higher floor", "When in doubt, it picks the upper one.")
  :stop_tie(:lower)        => face(icons.arrow_big_down, "Lower floor", "When in doubt, it picks the lower one.")
  :on_the_way(:anyone)     => face(icons.users, "Stops for anyone", "Any of its passengers, to get in or out.")
  :on_the_way(:same_way)   => face(icons.signpost, "Going my way?", "Anyone getting out, and callers who are headed the same way.")
  :on_the_way(:express)    => face(icons.zap, "Express", "Nobody. It sails past, straight to the stop that it chose.")
  :parking(:stays)         => face(icons.anchor, "Stays put", "Wherever it let its last passenger out.")
  :parking(:lobby)         => face(icons.concierge_bell, "The lobby", "It goes home to floor 1.")
  :parking(:middle)        => face(icons.fold_vertical, "The middle", "It goes home to floor 4.")
  :parking(:ends)          => face(icons.unfold_vertical, "Opposite ends", "Amber goes home to floor 1, and Jade to floor 7.")
}

pub fn help_named(taken: [Help]) -> Str? {
  match (taken.has(:suggestions), taken.has(:crossings)) {
    (true, true) => "suggestions and crossed-out cards"
    (true, false) => "suggestions"
    (false, true) => "crossed-out cards"
    (false, false) => none
  }
}
