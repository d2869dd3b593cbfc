// Why a command won't do what it was asked, with a line for each thing that has to be put right.
pub data Refusal { reasons: List<Text> }

pub fn Refusal.new(take reason: Text) -> Refusal { Refusal { reasons: [reason] } }
