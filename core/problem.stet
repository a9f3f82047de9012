// The reasons that the package refuses a call. Positions are counted from 0.

pub type Problem =
  | wrong_size(expected: Int, found: Int)
  | not_finite(feature: Int)
  | out_of_range
  | no_records
  | bad_record(record: Int, feature_count: Int)
  | no_such_record(judgment: Int, record: Int)
  | no_such_record_in_question(question: Int, record: Int)
  | negative_count(count: Int)

pub Problem is Shown {
  fn text(self) -> Text {
    match self {
      :wrong_size(expected, found) => "expected {expected} features, but found {found}"
      :not_finite(feature) => "feature {feature} isn't a finite number"
      :out_of_range => "a result doesn't fit in a 64-bit float, so rescale the features"
      :no_records => "there are no records to learn from"
      :bad_record(record, count) =>
        "record {record} isn't a list of {count.with_noun("finite number", "finite numbers")}"
      :no_such_record(judgment, record) =>
        "judgment {judgment} names record {record}, which doesn't exist"
      :no_such_record_in_question(question, record) =>
        "question {question} names record {record}, which doesn't exist"
      :negative_count(count) => "the count of questions can't be negative, but it's {count}"
    }
  }
}
