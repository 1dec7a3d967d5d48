// Why a command wasn't carried out, in words for the user.
pub data Refusal { message: Text }
