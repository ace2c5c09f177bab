// Only this module can build a State, so other tests get theirs from here.
import json
import ./headings { Heading }
import ./welsh

// A paper with the sample tables, issue 1 and this heading.
pub fn paper_with(id: Str, heading: Heading) -> State {
  var state = State {}
  state.set_alphabet(welsh.letters())
  state.set_mutations(json.decode<MutationTable>(welsh.mutations_json()))
  state.headings.save(id, heading)
  state.issues.insert(1, Issue { title: "Ionawr" })
  state
}
