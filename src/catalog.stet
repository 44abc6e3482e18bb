// The tests that a lab can list. They share one list, since two labs are only matched for a test
// that they call by the same name.
import calls
import unicode
import server/backend { Now, Staff, User }
import ../share/network
import ./rows { TestName }
import ./state { State }

const standard_tests: List<Text> = [
  "Arsenic",
  "Chlorine residual",
  "Coliform and E. coli",
  "Cryptosporidium and Giardia",
  "Cyanotoxins",
  "Fluoride",
  "Haloacetic acids",
  "Heterotrophic plate count",
  "Lead and copper",
  "Legionella",
  "Nitrate and nitrite",
  "Pesticides",
  "PFAS",
  "Radionuclides",
  "Total organic carbon",
  "Trihalomethanes",
  "Turbidity",
  "Volatile organics",
]

fn all_names(db: State) -> List<Text> {
  (standard_tests + db.added_test_names()).sorted_by(name => network.name_key(name))
}

export query names(_user: User, db: State) -> List<Text> { all_names(db) }

pub fn check_has(db: State, test: Str) {
  if not all_names(db).has(test) {
    fail calls.invalid("Choose one of the network's tests.", field: "test")
  }
}

// `labs` counts those that list the test, in the network or not, unless they're defunct.
pub data Entry { key name: Text, labs: Int, may_remove: Bool }

export query entries(coordinator: Staff, db: State) -> List<Entry> {
  all_names(db).map(name => Entry {
    name,
    labs: db.count_listings(coordinator, name),
    may_remove: removal_refusal(db, coordinator, name) is none,
  })
}

fn removal_refusal(db: State, coordinator: Staff, name: Str) -> Text? {
  if standard_tests.has(name) { return "The standard tests can't be removed." }
  if db.count_listings(coordinator, name) > 0 { return "A lab lists that test, so it has to stay." }
  none
}

export mutation add(_coordinator: Staff, edit db: State, now: Now, name: TestName) {
  if all_names(db).any(known => network.name_key(known) == network.name_key(name)) {
    fail calls.invalid("That test is already on the list.", field: "name")
  }

  db.add_test(unicode.trim(name), now)
}

export mutation remove(coordinator: Staff, edit db: State, name: Text) {
  if removal_refusal(db, coordinator, name) is some(reason) { fail calls.invalid(reason) }
  db.remove_test(name)
}
