// Why the service can't be measured, in words for the user.
pub data Problem { message: Text }
