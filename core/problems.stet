// The reasons why a declaration or an operation is refused.

pub type Problem = | invalid_name(Text)

pub Problem is Shown {
  fn text(self) -> Text {
    match self {
      :invalid_name(name) => "\"{name}\" can't be the name of this metric or one of its labels"
    }
  }
}
