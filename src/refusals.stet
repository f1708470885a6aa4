// A command that can't be carried out, and what to tell the player.
pub data Refusal { reason: Text }

pub const too_obvious = "That is too obvious even for a philosopher."
