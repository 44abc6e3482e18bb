// The tests that a lab can list. They share one list, since two labs are only matched for a test
// that they call by the same name.
import calls
import server/backend { User }
import ./rows { TestName }

const standard_tests: List<TestName> = [
  "Arsenic",
  "Chlorine residual",
  "Coliform and E. coli",
  "Cryptosporidium and Giardia",
  "Cyanotoxins",
  "Fluoride",
  "Haloacetic acids",
  "Heterotrophic plate count",
  "Lead and copper",
  "Legionella",
  "Nitrate and nitrite",
  "Pesticides",
  "PFAS",
  "Radionuclides",
  "Total organic carbon",
  "Trihalomethanes",
  "Turbidity",
  "Volatile organics",
]

export query names(_user: User) -> List<TestName> { standard_tests }

pub fn check_has(test: Str) {
  if not standard_tests.any(name => name == test) {
    fail calls.invalid("Choose one of the network's tests.", field: "test")
  }
}
