// Why a change wasn't made, in words for the analyst.
pub data Refusal { message: Text }
