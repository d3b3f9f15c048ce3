// Why the service can't be measured, in words for the user.
pub data Problem { message: Text, is_in_warm_up: Bool = false }

pub fn Problem.describe(self) -> Text {
  if @is_in_warm_up { "during the warm-up: {@message}" } else { @message }
}
