// The reasons why a declaration or an operation is refused.

pub type Problem = invalid_name(Text) | unknown_label(Text) | contradictory_filters(Text)

pub Problem is Shown {
  fn text(self) -> Text {
    match self {
      :invalid_name(name) => "\"{name}\" can't be the name of this metric or one of its labels"
      :unknown_label(label) => "the label \"{label}\" was never declared, or has been dropped"
      :contradictory_filters(label) => "no value of \"{label}\" passes all of its filters"
    }
  }
}
