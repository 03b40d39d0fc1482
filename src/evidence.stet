// A comparison of one simulation with one recording.
import server/store
import ./access { Stamp }
import ./conditions { Condition }
import ./criteria { Criteria }
import ./findings { Findings }

pub data Comparison {
  model: Text,
  recording: Text,
  condition: Condition,
  criteria: Criteria,  // as they were when it was submitted
  findings: Findings,
  submitted: Stamp,
}

pub data ComparisonIndexes { model: store.Index<Text> }

pub ComparisonIndexes is store.Indexes<Text, Comparison> {
  fn add_keys(edit self, _id: Text, comparison: Comparison) { @model.add(comparison.model) }
}
