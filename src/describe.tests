import ./steps { Step, Test }

fn state(steps: List<Step>) -> Text {
  fact_words(Fact { test: Test { name: "V", steps }, holds: true }).replace("\"", "'")
}

test state {
  [:to_integer, :ordered(:less, :integer(7))]     => "V is less than 7"
  [:to_integer, :ordered(:at_most, :integer(7))]  => "V is at most 7"
  [:to_integer, :ordered(:at_least, :integer(7))] => "V is at least 7"
  [:length, :ordered(:greater, :integer(7))]      => "the length of V is more than 7"
  [:starts_with("a")]                             => "V is text that starts with 'a'"
  [:ends_with("a")]                               => "V is text that ends with 'a'"
  [:contains("a")]                                => "V is text that contains 'a'"
  [:is_digits]                                    => "V is all digits"
  [:to_integer]                                   => "V is a number other than 0"
  [:parse_boolean]                                => "V is on"
}
