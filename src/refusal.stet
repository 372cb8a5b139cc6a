// Why a command was refused. The client gets "ERR" and the case's name.
pub type Refusal =
  | unknown_command  // The sender's role has no such command.
  | bad_arguments    // There are too few or too many.
  | bad_name         // An invoice's name is malformed.
  | bad_number       // A line's or a job's number is malformed.
  | bad_code         // A code or a prefix isn't 1 to 16 digits.
  | bad_quantity     // A quantity is malformed or out of range.
  | bad_value        // A value is malformed or out of range.
  | bad_text         // A text is empty, too long or unprintable.
  | too_long         // The whole command is too long.
  | missing          // The sender has no such invoice, line, answer, review or claim.
  | taken            // Another specialist has claimed that prefix.
  | exists           // There's already such an invoice or line.
  | over_quota       // It would go over one of the limits in README.md.
  | reviewed         // The invoice is reviewed, so it has to be reopened before it's changed.
  | not_reviewed     // The invoice is open or finished, so it can't be reopened.
  | stale            // The job or the question has ended, or someone else has it.
  | unbalanced       // The parts of a split don't add up to what was split.
  | try_later        // It couldn't be saved, and had no effect.
