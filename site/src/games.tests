// Rulebooks, terms and years, for other tests to play.
import ./rules { Rule, Rulebook }
import ./year { Decision }

pub fn book_of(rules: [Rule]) -> Rulebook {
  var book = Rulebook()
  for rule in rules { book.add(rule) }
  book
}

fn write(rule: Rule, repeals: [Int] = []) -> Decision { Decision { rule, repeals } }

// A careful head teacher, who uses only the tiles that are on the desk each evening. Days 4 to 12
// earn stars.
pub fn careful_term() -> List<Decision> {
  [
    write(Rule { spell: :only(:enlarge), thing: :only(:newt) }),
    write(Rule { spell: :only(:summon), thing: :only(:pumpkin), place: :all_but(:kitchen) }),
    write(Rule { spell: :only(:summon), thing: :only(:newt), place: :all_but(:tower) }),
    write(Rule { person: :all_but(:teacher), spell: :only(:undo), thing: :only(:teapot) }),
    write(Rule { thing: :only(:mirror), place: :all_but(:library) }),
    Decision {},
    write(Rule { person: :all_but(:teacher), spell: :only(:shrink) }),
    write(Rule { thing: :only(:teapot), hour: :only(:dusk) }),
    write(Rule { thing: :only(:mortarboard), hour: :all_but(:teatime) }),
    Decision {},
    write(Rule { thing: :only(:clock), hour: :all_but(:noon) }),
    Decision {},
  ]
}

// A head teacher who matches the memo, with broad rules that are repealed just before they'd cancel
// a new lesson. Days 3 to 12 earn stars.
pub fn cunning_term() -> List<Decision> {
  [
    write(Rule { place: :only(:tower), hour: :all_but(:midnight) }),
    write(Rule {
      person: :all_but(:teacher),
      spell: :only(:summon),
      thing: :all_but(:pumpkin),
      place: :all_but(:tower),
    }),
    write(Rule {
      person: :all_but(:teacher),
      spell: :all_but(:transform),
      place: :only(:classroom),
    }),
    write(Rule {
      person: :all_but(:teacher),
      spell: :all_but(:transform),
      thing: :only(:newt),
      place: :all_but(:tower),
    }),
    write(
      Rule {
        person: :all_but(:teacher),
        spell: :all_but(:summon),
        thing: :all_but(:pumpkin),
        place: :all_but(:kitchen),
        hour: :all_but(:noon),
      },
      repeals: [2],
    ),
    write(Rule { spell: :all_but(:summon), hour: :only(:midnight) }),
    write(
      Rule {
        spell: :all_but(:transform),
        thing: :all_but(:teapot),
        place: :only(:classroom),
        hour: :all_but(:dawn),
      },
      repeals: [3],
    ),
    write(Rule {
      spell: :only(:undo),
      thing: :all_but(:pumpkin),
      place: :all_but(:classroom),
      hour: :all_but(:noon),
    }),
    write(Rule { thing: :only(:mortarboard), hour: :all_but(:teatime) }),
    write(Rule {
      person: :all_but(:teacher),
      spell: :all_but(:summon),
      thing: :all_but(:teapot),
      hour: :only(:dawn),
    }),
    write(
      Rule { thing: :all_but(:clock), place: :only(:tower), hour: :all_but(:midnight) },
      repeals: [1],
    ),
    Decision {},
  ]
}

// A head teacher who keeps changing their mind, and has every kind of day.
pub fn eventful_term() -> List<Decision> {
  careful_term()[..4] + [
    write(Rule { place: :only(:library) }),
    write(Rule { thing: :only(:mirror) }, repeals: [5]),
    write(Rule { thing: :only(:mirror), place: :all_but(:library) }, repeals: [6]),
    write(Rule { person: :all_but(:teacher), spell: :only(:shrink) }),
    write(Rule {}),
    Decision { repeals: [1, 9] },
    write(Rule { spell: :only(:enlarge) }),
    write(Rule { thing: :only(:clock) }, repeals: [2]),
  ]
}

pub fn idle_term() -> List<Decision> { List.filled(12, Decision {}) }

pub fn tyrants_term() -> List<Decision> { [write(Rule {})] + List.filled(11, Decision {}) }

// A head teacher who follows the careful autumn by keeping up with every move.
pub fn good_year() -> List<Decision> {
  spring = [
    write(
      Rule { thing: :all_but(:mortarboard), place: :only(:kitchen), hour: :all_but(:dawn) },
      repeals: [5],
    ),
    write(Rule { thing: :only(:mirror), place: :all_but(:greenhouse) }),
    write(Rule { spell: :only(:enlarge), thing: :only(:pumpkin), hour: :all_but(:teatime) }),
    write(Rule { thing: :only(:mortarboard), hour: :all_but(:noon) }, repeals: [8]),
    write(Rule { spell: :all_but(:summon), thing: :all_but(:pumpkin), hour: :only(:teatime) }),
    Decision {},
    write(Rule { spell: :only(:summon), thing: :all_but(:clock), hour: :only(:dusk) }, repeals: [
      2,
    ]),
    Decision {},
    Decision {},
    write(
      Rule {
        person: :all_but(:teacher),
        thing: :only(:newt),
        place: :all_but(:library),
        hour: :all_but(:dusk),
      },
      repeals: [7, 15],
    ),
    Decision {},
    Decision {},
  ]

  summer = [
    write(
      Rule { spell: :only(:summon), thing: :only(:pumpkin), place: :all_but(:greenhouse) },
      repeals: [14],
    ),
    write(Rule { thing: :all_but(:pumpkin), place: :only(:library), hour: :all_but(:teatime) }),
    Decision {},
    write(Rule { thing: :only(:mortarboard), hour: :all_but(:dusk) }, repeals: [9, 13]),
    Decision {},
    Decision {},
    write(Rule { thing: :only(:mirror), place: :all_but(:tower) }, repeals: [11]),
    Decision {},
    Decision {},
    write(
      Rule { spell: :all_but(:summon), thing: :only(:pumpkin), hour: :all_but(:dusk) },
      repeals: [12],
    ),
    Decision {},
    Decision {},
  ]

  careful_term() + spring + summer
}

// A head teacher who thinks that the careful autumn's rules will do for ever.
pub fn complacent_year() -> List<Decision> { careful_term() + idle_term() + idle_term() }

pub fn idle_year() -> List<Decision> { List.filled(36, Decision {}) }
