// The address names the case, as in ?case=3, so that Back works and a tower can be shared.
import router
import ../rules/cases { CaseNumber }

live asked_for = router.query("case")
live found = CaseNumber.of(@asked_for?.to_int() else 0)

pub live case_number: CaseNumber = @found else 1
pub live is_lost = @asked_for is not none and @found is none

pub fn of(number: Int) -> Href { "?case={number}" }

pub fn open(number: Int) { router.push(of(number)) }

pub fn open_random_tower() { open(cases.first_tower + Random.below(cases.tower_count)) }
